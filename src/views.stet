// What the console prints about parcels.
import ./fields { Code }
import ./protocol { Verb }
import ./state { State }

const page_size = 100

// The headline follows "ok", and each detail is indented on a line below it.
pub data Reply { headline: Text, details: List<Text> = [] }

pub fn help() -> Reply {
  var details = List<Text>()
  for verb in Verb.all { details.push("{verb.usage().pad_end(34)} {verb.summary}") }
  Reply { headline: "commands", details }
}

pub fn parcels(state: State, after: Code?) -> Reply {
  page = state.parcels.all().after(after else "").limit(page_size + 1).to_list()
  var details = page.first_items(page_size).map(((id, parcel)) => labeled(id, parcel.description))
  if page.size > page_size { details.push("(for more: parcels {page[page_size - 1].0})") }
  Reply { headline: "{state.parcels.size().with_noun("parcel", "parcels")} in all", details }
}

pub fn labeled(id: Code, description: Str) -> Text {
  if description.is_empty() { id } else { "{id}: {description}" }
}
