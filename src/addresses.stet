// Email addresses, which may be in any script.
import smtp
import unicode
import server/account

// Returns none unless the address could have an account, which takes a mailed code. The domain is
// put in ASCII where that lets any relay take the mail.
pub fn read(typed: Str) -> Text? {
  address = unicode.trim(typed)
  if not account.is_email(address) { return none }
  Text((try smtp.Address.parse_international(address)).with_ascii_domain().as_str())
}

// This is the same for each spelling of an address: in either case, and at müller.de or
// xn--mller-kva.de.
pub fn key(address: Str) -> Text {
  (local_part, some(domain)) = address.cut('@') else return address
  "{fold_case(local_part)}@{(ascii_domain(domain) else Text(domain)).lower_ascii()}"
}

// smtp only converts a domain that follows an ASCII local part.
fn ascii_domain(domain: Str) -> Text? {
  converted = (try smtp.Address.parse_international("a@{domain}")).with_ascii_domain()
  Text(try converted.as_str().strip_prefix("a@"))
}

// Unicode folds ſ to s and the Kelvin sign to k, which would give ſam@ the invitations to sam@.
fn fold_case(text: Str) -> Text {
  var folded = ""
  for c in text.chars {
    folded.push_char(if c is 'ſ' | '\u{212a}' { c } else { unicode.fold_char(c) })
  }

  folded
}
