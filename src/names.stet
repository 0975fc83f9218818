// Tells one name that's typed in two ways from two names.
//
// That's `unicode.name_key`, but for Turkish, where the capital of ı is I and the capital of i is
// İ. So "KIR" is the same name as "Kır" and as "Kir", though those two differ, and no key alone
// can say so.
import unicode

// Names that are the same have the same key, and few others do.
pub fn rough_key(name: Str) -> Text {
  unicode.name_key(name).replace("i\u{307}", "i").replace("ı", "i")
}

// Whether the names differ at most in case, and in whether an accent is a character of its own.
pub fn are_same(one: Str, other: Str) -> Bool {
  claim if unicode.name_key(one) == unicode.name_key(other) {
    result and rough_key(one) == rough_key(other)
  }

  if unicode.name_key(one) == unicode.name_key(other) { return true }

  (ones, others) = (i_letters(one), i_letters(other))
  rough_key(one) == rough_key(other) and ones.size == others.size and every at in 0..ones.size {
    ones[at] == others[at] or "{ones[at]}{others[at]}" is "iI" | "Ii" | "ıI" | "Iı" | "iİ" | "İi"
  }
}

fn i_letters(name: Str) -> List<Char> {
  unicode.nfkc(name).char_list().filter(c => c is 'i' | 'I' | 'ı' | 'İ')
}
