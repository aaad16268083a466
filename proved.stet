// The rules that compare several calls. This file is only here for its proofs.

import ./characters { essence }
import ./name_case { Converter }

pub proof fn converting_twice_is_converting_once(converter: Converter, name: Str) {
  claim converter.convert(converter.convert(name)) == converter.convert(name)
}

pub proof fn only_case_and_punctuation_change(converter: Converter, name: Str) {
  claim essence(converter.convert(name).char_list()) == essence(name.char_list())
}
