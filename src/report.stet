// Lays out what the commands print.
import unicode
import ./history { History }

// Shows how much history each disk has, since it was last replaced.
pub fn disks(history: History) -> Text {
  var rows: List<List<Text>> = [["DISK", "DAYS", "FIRST READ", "LAST READ"]]
  for name in history.disk_names() {
    life = history.current_life(name)
    rows.push([name, "{life.readings.size}", "{life.first().day}", "{life.latest().day}"])
  }

  unicode.format_table(rows, [:left, :right])
}
