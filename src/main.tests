// Starts the real main on a simulated network, disk and clock, for the tests in scenes/.
import server/scenarios
import ./helpers { policy_file }

pub const token = "a-token-for-tests-only"

pub fn with_server(scenario: fn()) { with_policy(policy_file, scenario) }

pub fn with_policy(consent: Str, scenario: fn()) {
  with_files([("policy.json", consent)], scenario)
}

// The last build that had no closings saved these. They hold the Lee farm with Bo Lee's signature,
// and then `convey D3 2025-04-01 all from Bo Lee to Ed Ray`.
pub fn with_old_records(scenario: fn()) { with_data(old_records, scenario) }

// The last build that told i, ı and İ apart saved these. Each root is dated 1950-01-01, each offer
// is for $500 on 2025-01-01, and each signature is dated 2025-01-05.
// - Ayşe Yılmaz owns P, and has signed.
// - AYŞE YILMAZ, who died on 2025-02-01, shares Q with Di and Dı.
// - On C, Al Ray has signed, and conveyed 1/10 to Ali Demir by D1 and 1/10 to ALİ DEMİR by D2.
// - D is the same as C, and was closed on 2025-02-01.
pub fn with_old_spellings(scenario: fn()) { with_data(old_spellings, scenario) }

const old_records = embed "old_records/"
const old_spellings = embed "old_spellings/"

fn with_data(folder: [(Str, [u8])], scenario: fn()) {
  paths = folder.map(((name, _)) => "data/{name}")
  var files: List<(Str, [u8])> = [("policy.json", policy_file.bytes)]
  for at, (_, contents) in folder { files.push((paths[at], contents)) }
  with_files(files, scenario)
}

fn with_files(files: [(Str, [u8])], scenario: fn()) {
  scenarios.run(
    main,
    settings: ["--listen", "127.0.0.1:8090", "--policy", "policy.json", "AGENTS=kim:{token}"],
    files: files,
    scenario,
  )
}
