// The rules that compare several calls. This file is only here for its proofs.

import ./name_case { Converter }

pub proof fn converting_twice_is_converting_once(converter: Converter, name: Str) {
  claim converter.convert(converter.convert(name)) == converter.convert(name)
}
