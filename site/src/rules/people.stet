// Everybody in the countryside, and the rounds that they walk.
import ./places { Place }

pub table Person | called: Str    | calling: Str {
  you            | "You"          | "wanderer"
  miller         | "Bram"         | "miller"
  smith          | "Hetty"        | "smith"
  presser        | "Odo"          | "cider maker"
  rower          | "Marl"         | "ferrywoman"
  parson         | "Parson Quill" | "preacher"
  landlady       | "Dolly"        | "innkeeper"
  shepherd       | "Wren"         | "shepherd"
  baker          | "Tibbs"        | "baker"
  teacher        | "Miss Pym"     | "schoolmistress"
  pedlar         | "Jory"         | "pedlar"
  juggler        | "Zuzu"         | "juggler"
  doctor         | "Dr Finch"     | "doctor"
  widow          | "Widow Thorne" | "lady of Larkrise"
}

pub const villagers: List<Person> = Person.all.filter(person => person != :you)

// The widow stays at home, and trades only with you.
pub const rovers: List<Person> = villagers.filter(person => person != :widow)

// A villager moves one stop along their round each turn, and then begins it again. You have no
// round, but only a place to start from.
pub table round_of(person: Person) -> [Place] {
  :you      => [:green]
  :miller   => [:mill, :mill, :ferry, :green, :orchard]
  :smith    => [:forge, :forge, :market, :green, :inn]
  :presser  => [:orchard, :orchard, :green, :inn, :ferry, :mill]
  :rower    => [:ferry, :ferry, :inn, :forge, :inn, :ferry, :mill]
  :parson   => [:chapel, :chapel, :market, :green, :orchard, :fold]
  :landlady => [:inn, :inn, :forge, :market, :green, :ferry]
  :shepherd => [:fold, :fold, :chapel, :market, :chapel, :fold, :orchard]
  :baker    => [:market, :market, :forge, :market, :chapel]
  :teacher  => [:green, :green, :chapel, :fold, :orchard, :mill, :ferry]
  :pedlar   => [:mill, :ferry, :inn, :forge, :market, :chapel, :fold, :orchard]
  :juggler  => [:inn, :ferry, :mill, :orchard, :fold, :chapel, :market, :forge, :inn]
  :doctor   => [:chapel, :market, :forge, :inn, :ferry, :mill, :orchard, :green]
  :widow    => [:larkrise]
}

// Where a person is once they've made this many stops.
pub fn Person.place_at(self, stops: Size) -> Place {
  round = round_of(self)
  round[stops % round.size]
}
