// Everybody that you've met, with what they needed and what they had, and where the others are.
import fields
import extra/data_table
import ../art/pictures { Picture }
import ../art/portraits { Face }
import ../game
import ../rules/notes { Note, note_on }
import ../rules/people { Person, villagers }
import ../rules/scene { Scene }
import ../words/sentences { time_since }
import ./labels { Need, Passing, Price }

// `name`, `need` and `dearest` are what the three columns are sorted by.
data Entry { person: Person, note: Note, name: Text, need: Text?, dearest: Int }
Entry is fields.Fields

fn entries(scenes: [Scene]) -> List<Entry> {
  villagers
    .filter_map(person => {
      note = try note_on(scenes, person)
      dearest = note.things.map(thing => Int(thing.price)).max() else 0
      some(Entry { person, note, name: person.called, need: note.need?.name, dearest })
    })
    .sorted_by(entry => -entry.note.turn)
}

pub view Notebook() {
  live met = entries(game.tale.scenes)
  live columns = [
    data_table.column("name", "Who"),
    data_table.column("need", "Needs"),
    data_table.column("dearest", "Had"),
  ]
  live table = data_table.table(@met, entry => entry.name, @columns)

  <data_table.Table table={@table} label="People you've met" cards={false} class="notebook">
    view cell(entry, field) {
      match field {
        "name" => <Who person={entry.person} note={entry.note}/>
        "need" => <Needs note={entry.note}/>
        else => <Had note={entry.note}/>
      }
    }
  </data_table.Table>
  <Strangers people={villagers.filter(person => not @met.any(entry => entry.person == person))}/>
}

// The map names them too, but not for a keyboard.
view Strangers(people: [Person]) {
  if people.is_empty() { return }
  <p class="strangers">"You have {people.size.with_noun("person", "people")} still to meet."</p>
  <ul class="unmet">
    for person in people {
      <li class="who">
        <Face person={person}/>
        <div>
          <b>{person.called}</b> " " <small>"is {game.now.place_of(person).within}"</small>
        </div>
      </li>
    }
  </ul>
}

view Who(person: Person, note: Note) {
  <div class="who">
    <Face person={person}/>
    <div>
      <b>{person.called}</b> " "
      <small>"is {game.now.place_of(person).within}"</small> " "
      <small>"met {time_since(note.turn, game.now.turn)}"</small>
    </div>
  </div>
}

view Needs(note: Note) {
  if note.need is some(need) {
    <Need quality={need} is_met={note.would_take(game.now.your_thing())}/>
    <Passing turn={note.passing}/>
  } else if note.has_swapped_since {
    <small>"has swapped since"</small>
  } else if note.has_passed {
    <small>"trouble has passed"</small>
  } else {
    <small>"was content"</small>
  }
}

view Had(note: Note) {
  for thing in note.things {
    <div class="had" class.stale={note.has_swapped_since}>
      <Picture thing={thing}/> " {thing.label} " <Price coins={thing.price}/>
    </div>
  }
}
