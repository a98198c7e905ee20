// The bench instructions, in the order that the work is done, and then both plans' accounts.
import printf
import unicode
import ./accounts { bench_minutes }
import ./choice { Choice, CostedPlan }
import ./crate { Crate, Phone }
import ./old_plan { Lack, OldPlan }
import ./plan { Plan, Source, times_bought }

pub fn report(choice: Choice, replayed: OldPlan) -> Text {
  var sections = instructions(choice.chosen.plan)
  usage = use_of_limits(choice)
  if not usage.is_empty() { sections.push(section("LIMITS", usage)) }
  sections.push(comparison(choice))
  sections.append(left_out(replayed, :part) + left_out(replayed, :time_or_cash))
  sections.join("\n")
}

fn left_out(replayed: OldPlan, lack: Lack) -> List<Text> {
  ids = replayed.left_out_for(lack)
  if ids.is_empty() { return [] }
  [section("LEFT OUT OF THE OLD PLAN, FOR LACK OF {wording(lack)}", [ids.join(", ")])]
}

table wording(lack: Lack) -> Str {
  :part         => "A PART"
  :time_or_cash => "TIME OR CASH"
}

fn section(title: Str, lines: [Text]) -> Text {
  "{title}\n" + lines.map(line => "  {printf.replace_control_chars(line)}\n").join("")
}

fn instructions(plan: Plan) -> List<Text> {
  var strip = List<Text>(), repair = List<Text>(), sell = List<Text>(), shelve = List<Text>()
  for at, fate in plan.fates {
    phone = plan.crate.phones[at]
    label = "{phone.id} ({phone.model.name})"
    minutes = bench_minutes(phone.model, fate)
    match fate {
      :shelve if phone.is_kept => shelve.push("{label}, keep whole")
      :shelve => shelve.push(label)
      :strip(taken) => {
        strip.push("{label}, {minutes} min")
        strip.append(strip_steps(plan.crate, phone, taken))
      }
      :sell(sources) if sources.is_empty() => sell.push("{label}, {phone.model.price} zł")
      :sell(sources) => {
        repair.push("{label}, {minutes} min, {phone.model.price} zł")
        repair.append(repair_steps(plan.crate, phone, sources))
      }
    }
  }

  [
    ("BUY", purchases(plan)),
    ("STRIP", strip),
    ("REPAIR AND SELL", repair),
    ("SELL AS IS", sell),
    ("SHELVE", shelve),
  ]
    .filter(((_, lines)) => not lines.is_empty())
    .map(((title, lines)) => section(title, lines))
}

fn purchases(plan: Plan) -> List<Text> {
  var lines = List<Text>()
  for at, spare in plan.crate.workshop.spares {
    count = times_bought(plan.fates, spare.part, at)
    if count > 0 {
      lines.push("{count} x {spare.model} {spare.part} at {spare.price} zł")
    }
  }

  lines
}

fn strip_steps(crate: Crate, donor: Phone, taken: Map<Text, Size>) -> List<Text> {
  donor.model.parts.filter_map((name, part) => {
    step = "  take the {name} for {crate.phones[try taken.get(name)].id}"
    lost = Set.of(part.destroys).keys().filter(each => not donor.broken.has(each)).join(" and the ")
    if lost.is_empty() { step } else { "{step}, at the cost of the {lost}" }
  })
}

// Parts come out from the outside in, and go back from the inside out.
fn repair_steps(crate: Crate, phone: Phone, sources: Map<Text, Source>) -> List<Text> {
  replaced = phone.model.parts.keys().filter(part => sources.has(part))
  var steps = replaced.map(part => {
    if phone.broken.has(part) {
      "  remove the broken {part}"
    } else {
      "  remove the {part}, which won't survive"
    }
  })

  for part in reverse replaced {
    steps.push(match sources[part] {
      :donor(at) => "  fit the {part} from {crate.phones[at].id}"
      :spare(at) => "  fit a new {crate.workshop.spares[at].model} {part}"
    })
  }

  steps
}

fn use_of_limits(choice: Choice) -> List<Text> {
  used = choice.chosen.accounts
  var lines = List<Text>()
  if choice.limits.minutes is some(limit) { lines.push("{used.minutes} of {limit} bench minutes") }
  if choice.limits.cash is some(limit) { lines.push("{used.spares} of {limit} zł for spares") }
  lines
}

fn comparison(choice: Choice) -> Text {
  rows: List<List<Text>> = [
    ["PROFIT", "Old plan", "Chosen plan"],
    row("Phones sold", choice, each => "{each.plan.fates.count(fate => fate is :sell(_))}"),
    row("Phones stripped", choice, each => "{each.plan.fates.count(fate => fate is :strip(_))}"),
    row("Bench minutes", choice, each => "{each.accounts.minutes}"),
    row("Sales (zł)", choice, each => "{each.accounts.sales}"),
    row("Spares (zł)", choice, each => "{each.accounts.spares}"),
    row("Labor (zł)", choice, each => "{each.accounts.labor}"),
    row("Profit (zł)", choice, each => "{each.accounts.profit()}"),
  ]

  gain = choice.chosen.accounts.profit() - choice.former.accounts.profit()
  verdict = if gain > 0 {
    "The chosen plan earns {gain} zł more."
  } else {
    "The search found nothing better, so the old plan is kept."
  }

  unicode.format_table(rows, [:left, :right, :right]) + "\n{verdict}\n"
}

fn row(title: Str, choice: Choice, cell: fn(CostedPlan) -> Text) -> List<Text> {
  ["  {title}", cell(choice.former), cell(choice.chosen)]
}
