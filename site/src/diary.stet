// A pup's visits, in a table. A mistaken one can be removed from the real pup's.
import fields
import icons { Icon }
import locale
import extra/data_table { Column, Query }
import ./days { day_of, minute_of }
import ./den { CareIcon }
import ./journal { Care, Time, Visit }
import ./month
import ./words
import ./week { Week }

pub data Entry { at: Time, care: Care, what: Text, counts_as: Text }
pub Entry is fields.Fields

fn entry_for(visit: Visit, week: Week) -> Entry {
  Entry {
    at: visit.at,
    care: visit.care,
    what: words.occasion(visit.care, minute_of(visit.at)),
    counts_as: "{words.day_name(visit.at)} ({week.kind_of(day_of(visit.at)).name})",
  }
}

fn Entry.on_calendar(self) -> Text { "{locale.date(words.date_of(@at))}, {words.time_of(@at)}" }

fn Entry.in_month(self) -> Text { "Day {month.day_number_at(@at)}, {words.time_of(@at)}" }

fn columns_for(is_practice: Bool) -> List<Column> {
  var columns: List<Column> = [
    data_table.column("what", "Visit"),
    data_table.column("at", "When"),
    data_table.column("counts_as", "Counts as"),
  ]
  if not is_practice { columns.push(data_table.actions_column("Remove")) }
  columns
}

pub view Diary(visits: [Visit], week: Week, is_practice: Bool = false, on.remove: Visit) {
  var query = Query { page_size: 10 }

  live columns = columns_for(is_practice)
  live table = data_table.table(
    visits.map(visit => entry_for(visit, week)),
    entry => "{entry.care.name} {entry.at}",
    @columns,
    @query,
    default_sort: "-at",
    on.query: @query = value,
  )

  <details class="diary panel">
    <summary>"Diary " <small>"({visits.size.with_noun("visit", "visits")})"</small></summary>
    <data_table.Table
      table={@table}
      label="Visits"
      empty="Each feeding, walk and bedtime will be listed here."
    >
      view cell(entry, field) {
        <Cell entry={entry} field={field} is_practice={is_practice} on.remove={on.remove(value)}/>
      }
    </data_table.Table>
    <data_table.Footer table={@table} class="pages"/>
  </details>
}

view Cell(entry: Entry, field: Str, is_practice: Bool, on.remove: Visit) {
  match field {
    "what" => <span class="row"><CareIcon care={entry.care}/>{entry.what}</span>
    "at" if is_practice => "{entry.in_month()}"
    "at" => "{entry.on_calendar()}"
    "counts_as" => "{entry.counts_as}"
    else => <button
      class="ghost icon small"
      aria-label="Remove {entry.what}, {entry.on_calendar()}"
      on.click={on.remove(Visit { care: entry.care, at: entry.at })}
    >
      <Icon name={icons.trash_2}/>
    </button>
  }
}
