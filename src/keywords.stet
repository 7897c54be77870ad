// The words that a notebook's headings and fields begin with, and what a name may have.
import unicode

// `link` says how an entry of this kind relates to the entries that it refers to.
pub table Kind | word: Str    | link: Str {
  source       | "source"     | "cites"
  quote        | "quote"      | "is from"
  assertion    | "claim"      | "rests on"
  conclusion   | "conclusion" | "rests on"
}

pub fn kind_of(word: Str) -> Kind? {
  Kind.all.first_where(kind => kind.word.equals_no_case_ascii(word))
}

// Commenting out a field that `often_wraps` withdraws the `|` lines below it too.
pub table Field | label: Str  | can_repeat: Bool | takes_groups: Bool | often_wraps: Bool {
  firsthand     | "firsthand" | false            | false              | false
  cites         | "cites"     | true             | false              | true
  passage       | "passage"   | false            | false              | true
  from          | "from"      | false            | false              | false
  rests_on      | "rests on"  | true             | true               | true
}

pub table is_field_of(kind: Kind, field: Field) -> Bool {
  :source                   | :firsthand or :cites or :passage => true
  :quote                    | :from                            => true
  :assertion or :conclusion | :rests_on                        => true
  _                         | _                                => false
}

pub fn is_name(text: Str) -> Bool {
  text.chars.all(c => {
    is_accent = unicode.category(c) is :nonspacing_mark | :spacing_mark
    unicode.is_letter(c) or unicode.is_digit(c) or is_accent or c is '-' | '_' | '.'
  })
}
