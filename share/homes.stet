// The two homes, and what a family calls them.
import unicode
import ./direction { isolated }

// The first is the home of the parent who started the calendar. That gives them no extra say.
pub type Home = first | second

pub table Home.other(self) -> Home {
  :first  => :second
  :second => :first
}

claim every home: Home { home.other() != home }

pub type ParentName = Text
  where not it.is_blank() and it.char_count() <= 20, "Enter a name of up to 20 characters."

pub type ChildrenNames = Text
  where not it.is_blank() and it.char_count() <= 60, "Enter their names, in up to 60 characters."

pub data Names { children: ChildrenNames, first: ParentName, second: ParentName }

// The parent's name, ready to go in a sentence.
pub fn Names.parent(self, home: Home) -> Text { isolated(@as_typed(home)) }

pub fn Names.as_typed(self, home: Home) -> Text {
  match home {
    :first => @first
    :second => @second
  }
}

pub fn Names.tell_homes_apart(self) -> Bool {
  unicode.name_key(visible_part(@first)) != unicode.name_key(visible_part(@second))
}

fn visible_part(name: Str) -> Text { unicode.split_where(name, is_unseen).join("") }

fn is_unseen(c: Char) -> Bool {
  c == ' ' or unicode.is_default_ignorable(c) or not unicode.is_printable(c)
}
