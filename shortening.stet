// Replaces the identifiers that are longer than the limit, and leaves the others as they are.

part of namer

// How far the numbers for a cut have been tried. It's over if `number` is too long to fit.
type Search { number: Int, is_over: Bool = false }
  claim @number >= 0

// Cuts share a search if they have the same series, size and first number.
type Searches = Map<(Text, Size, Int), Search>

fn Namer.shorten(self, edit register: Register, requests: [Request], limit: Int) {
  proved require @is_kept_by(register)
  proved require every request in requests {
    @is_request(request) and register.given.has(request.entry)
  }

  claim @is_kept_by(register) and register.keeps_short(old register, limit)
  claim every request in requests { register.has_short(request.entry, limit) }

  shortened = @take_back_long(edit register, requests, limit)
  waiting = @give_first_choices(edit register, shortened)

  var searches = Searches(), last_lettered = 1
  for at, request in waiting {
    invariant @is_kept_by(register)
      and register.keeps_short(old register, limit)
      and last_lettered >= 0
    invariant every other in shortened {
      register.has_short(other.entry, limit) or waiting.has(other)
    }

    invariant every other in waiting[..at] { register.has_short(other.entry, limit) }

    if not @give_fitting_number(edit register, edit searches, request, limit) {
      last_lettered = @give_letters_after(edit register, request, last_lettered, limit)
    }
  }
}

// Frees each identifier that's too long, and returns a request for its shortened spelling.
fn Namer.take_back_long(
  self,
  edit register: Register,
  requests: [Request],
  limit: Int,
) -> List<Request> {
  proved require @is_kept_by(register)
  proved require every request in requests {
    @is_request(request) and register.given.has(request.entry)
  }

  claim @is_kept_by(register) and register.keeps_short(old register, limit)
  claim every request in result {
    @is_shortened(request, old register, limit) and not register.given.has(request.entry)
  }

  claim every request in requests {
    (old register).has_short(request.entry, limit)
      or any other in result { other.entry == request.entry }
  }

  var shortened = List<Request>()
  for at, request in requests {
    invariant @is_kept_by(register)
    invariant every other in shortened {
      @is_shortened(other, old register, limit) and not register.given.has(other.entry)
    }

    invariant every entry: Entry {
      register.given.get(entry) == (old register).given.get(entry)
        or any other in shortened { other.entry == entry }
    }

    invariant every done in requests[..at] {
      (old register).has_short(done.entry, limit)
        or any other in shortened { other.entry == done.entry }
    }

    if register.given.get(request.entry) is some(identifier) and identifier.size > limit {
      spelling = longest_that_fits(identifier, @chooser.converter, limit)
      shortened.push(Request {
        entry: request.entry,
        choice: Choice { ..request.choice, spelling },
      })

      register.take_back(request.entry, @chooser)
    }
  }

  shortened
}

// Counts up from 2, and moves to a shorter cut whenever the number needs more room. Returns false
// if even one letter leaves too little.
fn Namer.give_fitting_number(
  self,
  edit register: Register,
  edit searches: Searches,
  request: Request,
  limit: Int,
) -> Bool {
  proved require @is_kept_by(register) and @is_request(request)
  claim if result {
    @is_served(request.entry, register, old register, limit)
  } else {
    identical(register, old register)
  }

  var first = 2
  for cut in Cuts(request.choice.spelling, @chooser.converter, limit) {
    if not @chooser.may_have_room(cut, limit) { continue }

    edit search =
      searches.get_or_insert((@chooser.series(cut), cut.size, first), Search { number: first })
    if search.find_free(cut, limit, register, @chooser) is some(spelling) {
      return register.give(request.entry, spelling, @chooser)
    }

    first = search.number
  }

  false
}

// Returns the cut with its next free number, or none if that doesn't fit.
fn Search.find_free(
  edit self,
  cut: Str,
  limit: Int,
  register: Register,
  chooser: Chooser,
) -> Text? {
  proved require has_letter_first(cut.chars.remaining())
  claim terminates
  claim if result is some(spelling) {
    spelling.size <= limit and chooser.is_usable_unless_reserved(spelling)
  }

  if @is_over { return none }
  loop {
    decreases register.taken.keys().count(key => chooser.number_in(key, cut) >= @number)

    spelling = chooser.numbered(cut, @number)
    if spelling.size > limit {
      @is_over = true
      return none
    }

    @number += 1
    if not register.taken.has(chooser.key(spelling)) { return spelling }
  }
}

// The last resort, for a separator that leaves no room for a number. Returns the number that was
// given.
fn Namer.give_letters_after(
  self,
  edit register: Register,
  request: Request,
  last: Int,
  limit: Int,
) -> Int {
  proved require @is_kept_by(register) and @is_request(request) and last >= 0
  claim terminates
  claim result > last and @is_served(request.entry, register, old register, limit)

  var number = last
  loop {
    invariant identical(register, old register) and number >= last
    decreases register.taken.keys().count(key => number_in_letters(key) > number)

    number += 1
    spelling = @chooser.lettered(number, limit)
    if register.give(request.entry, spelling, @chooser) { return number }
  }
}

// The claims are written in terms of these definitions, which are never compiled.

spec fn Register.has_short(self, entry: Entry, limit: Int) -> Bool {
  @given.get(entry) is some(identifier) and identifier.size <= limit
}

// Each entry whose identifier was short enough before still has that one.
spec fn Register.keeps_short(self, before: Register, limit: Int) -> Bool {
  every entry, identifier in before.given {
    if identifier.size <= limit { @given.get(entry) == identifier }
  }
}

// The request's spelling fits, and what its entry had before didn't.
spec fn Namer.is_shortened(self, request: Request, before: Register, limit: Int) -> Bool {
  @is_request(request)
    and request.choice.spelling.size <= limit
    and not before.has_short(request.entry, limit)
}

// The entry now has an identifier that fits, and no other entry's has changed.
spec fn Namer.is_served(self, entry: Entry, after: Register, before: Register, limit: Int) -> Bool {
  @is_kept_by(after) and after.has_short(entry, limit) and every other: Entry {
    other == entry or after.given.get(other) == before.given.get(other)
  }
}
