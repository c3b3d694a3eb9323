// How an account is shown, on whichever screen.
import icons { Icon }
import ../../src/people { Person }

// Anyone can join under any name, so only the address says who this is. It has a line and a look of
// its own, which no name can have.
pub view Identity(person: Person, children: view()) {
  <span class="identity">
    <small><bdi class="name">{person.name}</bdi>children()</small>
    <span class="address"><Icon name={icons.mail}/>{person.email}</span>
  </span>
}

// Goes just after a marshal's or a host's name.
pub view DisabledWarning() {
  " " <span class="badge warning">"Account disabled"</span>
}

pub fn person_among(everyone: [Person], id: Text?) -> read Person? {
  everyone.first_where(person => person.id == id)
}
