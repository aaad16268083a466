// Replaces the identifiers that are longer than the limit, and leaves the others as they are.

part of namer

// Cuts share a search if they compete for the same numbers, leave the same room for one, and begin
// to count at the same one.
type SearchKey { series: Text, cut_size: Size, first_number: Int }

// The next number to try after a cut. The search is over if that's too long to fit.
type Search { number: Int, is_over: Bool = false }
  claim @number >= 0

type Searches = Map<SearchKey, Search>

// Each long identifier gets its longest cut that fits. If that's taken, it gets a number too.
fn Namer.shorten(self, edit register: Register, requests: [Request], limit: Int) {
  proved require @is_kept_by(register)
  proved require every request in requests {
    @is_request(request) and register.given.has(request.entry)
  }

  claim @is_kept_by(register) and register.keeps_short(old register, limit)
  claim every request in requests { register.has_short(request.entry, limit) }

  shortened = @take_back_long(edit register, requests, limit)
  waiting = @give_first_choices(edit register, shortened)

  var searches = Searches(), next_lettered = first_number
  for at, request in waiting {
    invariant @is_kept_by(register)
      and register.keeps_short(old register, limit)
      and next_lettered >= 0
    invariant every other in shortened {
      register.has_short(other.entry, limit) or waiting.has(other)
    }

    invariant every other in waiting[..at] { register.has_short(other.entry, limit) }

    if not @give_fitting_number(edit register, edit searches, request, limit) {
      // The separator leaves no room for a number, but one in letters needs none, and always fits.
      _ = register.give_number(request.entry, :in_letters(limit), edit next_lettered, @chooser)
    }
  }
}

// Frees each identifier that's too long, and returns a request for its shortened spelling.
fn Namer.take_back_long(
  self,
  edit register: Register,
  requests: [Request],
  limit: Int,
) -> List<Request> {
  proved require @is_kept_by(register)
  proved require every request in requests {
    @is_request(request) and register.given.has(request.entry)
  }

  claim @is_kept_by(register) and register.keeps_short(old register, limit)
  claim every request in result {
    @is_shortened(request, old register, limit) and not register.given.has(request.entry)
  }

  claim every request in requests {
    (old register).has_short(request.entry, limit)
      or any other in result { other.entry == request.entry }
  }

  var shortened = List<Request>()
  for at, request in requests {
    invariant @is_kept_by(register)
    invariant every other in shortened {
      @is_shortened(other, old register, limit) and not register.given.has(other.entry)
    }

    invariant every entry: Entry {
      register.given.get(entry) == (old register).given.get(entry)
        or any other in shortened { other.entry == entry }
    }

    invariant every done in requests[..at] {
      (old register).has_short(done.entry, limit)
        or any other in shortened { other.entry == done.entry }
    }

    if register.given.get(request.entry) is some(identifier) and identifier.size > limit {
      spelling = longest_that_fits(identifier, @chooser.converter, limit)
      shortened.push(Request {
        entry: request.entry,
        choice: Choice { ..request.choice, spelling },
      })

      register.take_back(request.entry, @chooser)
    }
  }

  shortened
}

// Counts up from 2, and moves to a shorter cut whenever the number needs more room. Returns false
// if even one letter leaves too little.
fn Namer.give_fitting_number(
  self,
  edit register: Register,
  edit searches: Searches,
  request: Request,
  limit: Int,
) -> Bool {
  proved require @is_kept_by(register) and @is_request(request)
  claim if result {
    @is_served(request.entry, register, old register, limit)
  } else {
    identical(register, old register)
  }

  var number = first_number
  for cut in Cuts(request.choice.spelling, @chooser.converter, limit) {
    if not @chooser.may_have_room(cut, limit) { continue }

    key = SearchKey { series: @chooser.series(cut), cut_size: cut.size, first_number: number }
    edit search = searches.get_or_insert(key, Search { number })
    if not search.is_over {
      numbering: Numbering = :after_cut(cut, limit)
      if register.give_number(request.entry, numbering, edit search.number, @chooser) {
        return true
      }

      search.is_over = true
    }

    number = search.number
  }

  false
}

// The claims are written in terms of these definitions, which are never compiled.

spec fn Register.has_short(self, entry: Entry, limit: Int) -> Bool {
  @given.get(entry) is some(identifier) and identifier.size <= limit
}

// Each entry whose identifier was short enough before still has that one.
spec fn Register.keeps_short(self, before: Register, limit: Int) -> Bool {
  every entry, identifier in before.given {
    if identifier.size <= limit { @given.get(entry) == identifier }
  }
}

// The request's spelling fits, and what its entry had before didn't.
spec fn Namer.is_shortened(self, request: Request, before: Register, limit: Int) -> Bool {
  @is_request(request)
    and request.choice.spelling.size <= limit
    and not before.has_short(request.entry, limit)
}

// The entry now has an identifier that fits, and no other entry's has changed.
spec fn Namer.is_served(self, entry: Entry, after: Register, before: Register, limit: Int) -> Bool {
  @is_kept_by(after) and after.has_short(entry, limit) and every other: Entry {
    other == entry or after.given.get(other) == before.given.get(other)
  }
}
