// How what's typed in a picker is compared with a name. Spaces at either end never count.
import text_search
import unicode

// Capitals don't count, but accents do. It's the same test that tells two inks' names apart.
pub fn is_whole_name(search: Str, name: Str) -> Bool {
  key = unicode.name_key(search)
  key != "" and unicode.name_key(name) == key
}

// Neither capitals nor accents count.
pub fn is_part_of(search: Str, text: Str) -> Bool {
  text_search.contains(text, unicode.trim(search))
}
