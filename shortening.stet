// Replaces the identifiers that are longer than the limit, and leaves the others as they are.

part of namer

// How far the numbers for a cut have been tried. It's over if `number` is too long to fit.
type Search { number: Int, is_over: Bool = false }

// Cuts share a search if they have the same series, size and first number.
type Searches = Map<(Text, Size, Int), Search>

fn Namer.shorten(self, edit register: Register, requests: [Request], limit: Int) {
  shortened = @take_back_long(edit register, requests, limit)
  waiting = @give_first_choices(edit register, shortened)

  var searches = Searches(), last_lettered = 1
  for request in waiting {
    if not @give_fitting_number(edit register, edit searches, request, limit) {
      last_lettered = @give_letters_after(edit register, request, last_lettered, limit)
    }
  }
}

// Frees each identifier that's too long, and returns a request for its shortened spelling.
fn Namer.take_back_long(
  self,
  edit register: Register,
  requests: [Request],
  limit: Int,
) -> List<Request> {
  var shortened = List<Request>()
  for request in requests {
    if register.given.get(request.entry) is some(identifier) and identifier.size > limit {
      choice = Choice { ..request.choice, spelling: @chooser.shortened(identifier, limit) }
      shortened.push(Request { entry: request.entry, choice })
      register.take_back(request.entry, @chooser)
    }
  }

  shortened
}

// Counts up from 2, and moves to a shorter cut whenever the number needs more room. Returns false
// if even one letter leaves too little.
fn Namer.give_fitting_number(
  self,
  edit register: Register,
  edit searches: Searches,
  request: Request,
  limit: Int,
) -> Bool {
  var first = 2
  for cut in @chooser.cuts(request.choice.spelling, limit) {
    if not @chooser.may_have_room(cut, limit) { continue }

    edit search =
      searches.get_or_insert((@chooser.series(cut), cut.size, first), Search { number: first })
    if search.find_free(cut, limit, register, @chooser) is some(spelling) {
      return register.give(request.entry, spelling, @chooser)
    }

    first = search.number
  }

  false
}

// Returns the cut with its next free number, or none if that doesn't fit.
fn Search.find_free(
  edit self,
  cut: Str,
  limit: Int,
  register: Register,
  chooser: Chooser,
) -> Text? {
  if @is_over { return none }
  loop {
    spelling = chooser.numbered(cut, @number)
    if spelling.size > limit {
      @is_over = true
      return none
    }

    @number += 1
    if not register.taken.has(chooser.key(spelling)) { return spelling }
  }
}

// The last resort, for a separator that leaves no room for a number. Returns the number that was
// given.
fn Namer.give_letters_after(
  self,
  edit register: Register,
  request: Request,
  last: Int,
  limit: Int,
) -> Int {
  var number = last
  loop {
    number += 1
    spelling = @chooser.lettered(number, limit)
    if register.give(request.entry, spelling, @chooser) { return number }
  }
}
