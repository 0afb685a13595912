// Shows the stretches behind an estimate, and what was made of each.
import fields
import extra/data_table
import ../rules/amounts
import ../rules/days
import ../rules/estimate { Rate }
import ../rules/outlook { Outlook }
import ../rules/stretches { Stretch }
import ./words

data Row { at: Int, dates: Text, used: Text, open_days: Text, rate: Text, verdict: Text }
pub Row is fields.Fields

pub view StretchTable(it: Outlook) {
  live columns = [
    data_table.column("dates", "Between counts", sortable: false),
    data_table.column("used", "Used", sortable: false, numeric: true),
    data_table.column("open_days", "Open days", sortable: false, numeric: true),
    data_table.column("rate", "Each day", sortable: false, numeric: true),
    data_table.column("verdict", "In the estimate", sortable: false, cell_class: "wrap"),
  ]
  live table = data_table.table(rows_of(it), row => "{row.at}", @columns)

  <data_table.Table
    table={@table}
    label="Stretches"
    empty="It takes two counts to make a stretch."
  />
  if it.history.stretches.size > 10 { <data_table.Footer table={@table}/> }
}

fn rows_of(it: Outlook) -> List<Row> {
  pool = estimate.fastest_pool(it.history.stretches)
  has_rate = estimate.of(it.history.stretches) is not none
  var rows = List<Row>()
  for at, stretch in reverse it.history.stretches {
    rows.push(Row {
      at,
      dates: "{days.short(stretch.from)} to {days.with_year(stretch.to)}",
      used: if stretch.evidence == :stock_found { "?" } else { amounts.text(stretch.used) },
      open_days: amounts.text(stretch.load),
      rate: own_rate(stretch).map(words.rate) else "?",
      verdict: if pool.is_counted.get(rows.size) is some(is_counted) {
        verdict(stretch, is_counted, has_rate, it.is_guessed())
      } else {
        "Too long ago"
      },
    })
  }

  rows
}

fn own_rate(stretch: Stretch) -> Rate? { estimate.of([stretch])?.rate }

// `has_rate` says that the counts give one, even if it's only the least.
fn verdict(stretch: Stretch, is_counted: Bool, has_rate: Bool, is_guessed: Bool) -> Str {
  match stretch.evidence {
    _ if is_counted and not has_rate => "Will count once there’s an open day"
    :measured if is_guessed and stretch.load > 0 => "Counts toward replacing your guess"
    _ if is_counted and is_guessed => "Too little to raise your guess"
    :measured if stretch.load == 0 => "Its use is counted, with no open days"
    :measured => "Counted in full"
    :ran_out if stretch.load == 0 => "Ran out, and its use is counted, with no open days"
    :ran_out if is_counted => "Ran out, so at least this much"
    :ran_out => "Ran out, so it can’t lower the estimate"
    :in_doubt => "Left out, as a count in it is queried"
    :stock_found => "Left out, as more was found"
    :held_nothing => "Left out, as the shelf held nothing"
  }
}
