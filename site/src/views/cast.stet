// Everyone in the novel, with their figures for the open chapter.
import fields
import extra/data_table
import ../desk
import ../rules/web { Id }

data Member { id: Id, name: Text, allies: Int?, enemies: Int?, caught: Int? }
pub Member is fields.Fields

// Someone who is off stage has no figures, which sorts them last.
fn member(id: Id) -> Member {
  (web, name) = (desk.here.web, desk.name(id))
  if not web.people.has(id) {
    return Member { id, name, allies: none, enemies: none, caught: none }
  }

  Member {
    id,
    name,
    allies: web.partners(id, :allies).size,
    enemies: web.partners(id, :enemies).size,
    caught: desk.here.times_caught(id),
  }
}

pub view Cast() {
  live members = desk.story.names.keys().sorted().map(id => member(id))
  live columns = [
    data_table.column("name", "Name", width: 108, cell_class: "wrap"),
    data_table.column("allies", "Allies", width: 60),
    data_table.column("enemies", "Feuds", width: 66),
    data_table.column("caught", "Caught", width: 68),
  ]
  live table = data_table.table(@members, it => "{it.id}", @columns, is_paged: false)

  <section aria-label="Cast">
    <data_table.Table
      table={@table}
      label="The cast in chapter {desk.at + 1}"
      empty="Nobody is in this novel yet."
      cards={false}
      class="cast"
    >
      view cell(row, field) {
        if field == "name" {
          <button class="link" aria-label="Open {row.name}" on.click={desk.select(:person(row.id))}>
            {row.name}
          </button>
          if row.allies is none { <small class="muted away">"off stage"</small> }
        } else {
          "{@table.cell_text(row, field)}"
        }
      }
    </data_table.Table>
    <p class="muted">"“Caught” counts the times that someone is the ally of two enemies."</p>
  </section>
}
