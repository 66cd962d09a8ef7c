// Every visit to the real pup, in a table where a mistaken one can be removed.
import fields
import icons { Icon }
import locale
import extra/data_table { Query }
import ./days { day_of, kind_of, minute_of }
import ./den { CareIcon }
import ./home
import ./journal { Care, Time, Visit }
import ./words

pub data Entry { at: Time, care: Care, what: Text, counts_as: Text }
pub Entry is fields.Fields

fn entry_for(visit: Visit) -> Entry {
  Entry {
    at: visit.at,
    care: visit.care,
    what: words.occasion(visit.care, minute_of(visit.at)),
    counts_as: "{words.day_name(visit.at)} ({kind_of(day_of(visit.at)).name})",
  }
}

fn Entry.when(self) -> Text { "{locale.date(words.date_of(@at))}, {words.time_of(@at)}" }

pub view Diary() {
  var query = Query { page_size: 10 }

  live columns = [
    data_table.column("what", "Visit"),
    data_table.column("at", "When"),
    data_table.column("counts_as", "Counts as"),
    data_table.actions_column("Remove"),
  ]
  live table = data_table.table(
    home.visits.map(entry_for),
    entry => "{entry.care.name} {entry.at}",
    @columns,
    @query,
    default_sort: "-at",
    on.query: @query = value,
  )

  <details class="diary panel">
    <summary>"Diary " <small>"({home.visits.size.with_noun("visit", "visits")})"</small></summary>
    <data_table.Table
      table={@table}
      label="Visits"
      empty="Each feeding, walk and bedtime will be listed here."
    >
      view cell(entry, field) { <Cell entry={entry} field={field}/> }
    </data_table.Table>
    <data_table.Footer table={@table} class="pages"/>
  </details>
}

view Cell(entry: Entry, field: Str) {
  match field {
    "what" => <span class="row"><CareIcon care={entry.care}/>{entry.what}</span>
    "at" => "{entry.when()}"
    "counts_as" => "{entry.counts_as}"
    else => <button
      class="ghost icon small"
      aria-label="Remove {entry.what}, {entry.when()}"
      on.click={home.erase(Visit { care: entry.care, at: entry.at })}
    >
      <Icon name={icons.trash_2}/>
    </button>
  }
}
