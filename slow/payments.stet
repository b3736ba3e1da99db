// Enters all the payments that one parcel may have. That takes too long for `stet test --scripts`,
// so run it by hand, in an empty folder:
//
//     PROGRAM=$PROJECT/tmp/main PORT=7001 stet run $PROJECT/slow/payments.stet
import net
import ../test/console { close_for_ann, run, send, sign_in, with_server }

const max_payments = 20_000

fn main() { with_server(port => check_most_payments(sign_in(port))) }

fn check_most_payments(agent: net.Conn) {
  for line in ["new M", "root 1900-01-01 Ann"] { _ = run(agent, line) }
  close_for_ann(agent, "M")
  for number in 0..max_payments { _ = run(agent, "pay K{number} 1960-01-01 0.01 Ann") }
  if not send(agent, "pay MORE 1960-01-01 0.01 Ann")
      .starts_with("error: a parcel can't have over") {
    panic("a payment over the limit wasn't refused")
  }

  if run(agent, "payments").count("$0.01 Ann") != max_payments { panic("a payment isn't listed") }
  if not run(agent, "report M").contains("M: $999,999,999,800.00") { panic("Ann's debt is wrong") }
}
