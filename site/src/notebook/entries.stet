// The table of answers.
import fields
import extra/data_table
import ../rules/drill { Attempt }
import ../rules/question { Mark, Question }
import ../words

data Entry {
  number: Int,
  form: Text,
  kind: Text,
  height: Int,
  belly: Int,
  wall: Int,
  shrinkage: Int,
  judged: Int,
  actual: Int,
  miss: Int,
}

Entry is fields.Fields

fn Entry.of(attempt: Attempt) -> Entry {
  (fired, mark) = (attempt.pot(), attempt.mark())
  Entry {
    number: attempt.number,
    form: fired.form.label,
    kind: kind_of(attempt.question),
    height: fired.height,
    belly: fired.belly,
    wall: fired.wall,
    shrinkage: fired.shrinkage,
    judged: mark.judged,
    actual: mark.actual,
    miss: mark.percent(),
  }
}

table kind_of(asked: Question) -> Str {
  :capacity(_)  => "capacity"
  :half_line(_) => "half-full line"
  :stretch(_)   => "stretch"
  :twin(_)      => "twin"
}

pub view Entries(attempts: List<Attempt>) {
  live rows = attempts.reversed().map(Entry.of)
  live columns = [
    data_table.column("number", "Pot"),
    data_table.column("form", "Form"),
    data_table.column("kind", "Question"),
    data_table.column("height", "Height", numeric: true),
    data_table.column("belly", "Belly", numeric: true),
    data_table.column("wall", "Wall", numeric: true),
    data_table.column("shrinkage", "Shrinkage", numeric: true),
    data_table.column("judged", "You saw", numeric: true),
    data_table.column("actual", "It held", numeric: true),
    data_table.column("miss", "Miss", numeric: true),
  ]
  live table = data_table.table(@rows, entry => "{entry.number}", @columns)

  <data_table.Table table={@table} label="Every pot" class="log">
    view cell(entry, field) {
      mark = Mark { judged: entry.judged, actual: entry.actual }
      match field {
        "height" => "{words.size(:height, entry.height)}"
        "belly" => "{words.size(:belly, entry.belly)}"
        "wall" => "{words.size(:wall, entry.wall)}"
        "shrinkage" => "{words.size(:shrinkage, entry.shrinkage)}"
        "judged" => "{words.ml(entry.judged)}"
        "actual" => "{words.ml(entry.actual)}"
        "miss" => <strong data-grade={mark.grade().name}>{words.signed_miss(mark)}</strong>
        else => "{@table.cell_text(entry, field)}"
      }
    }
  </data_table.Table>
  <data_table.Footer table={@table}/>
}
