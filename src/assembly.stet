// Assembles the letters that the sheets ask for from the parts that they draw.
import ./drawing { Accent, Drawing, Point, can_stack, is_stack, is_unseen }
import ./labels
import ./problem { Problem, Rejected }
import ./recipes { Recipe }
import ./sheets { Placed, Sheets }

// `letters` has those that were drawn, and those that have been assembled so far.
pub data Parts { letters: Map<Char, Placed<Drawing>>, accents: Map<Text, Placed<Accent>> }

pub type Obstacle =
  | no_recipe
  | no_base(Char)
  | no_accent(Text)
  | no_anchor(base: Char, anchor: Text)

pub fn Obstacle.text(self) -> Text {
  match self {
    :no_recipe => "Unicode gives it no parts, so draw it or give a recipe"
    :no_base(base) => "it needs the letter {labels.show(base)}"
    :no_accent(name) => "it needs the accent {name}"
    :no_anchor(base, anchor) => "it needs a free {anchor} anchor on {labels.show(base)}"
  }
}

// Why the accent with this name can't be seen, or can't be seen in full.
pub type Flaw = overlaps(Text) | adds_no_ink(Text)

fn Flaw.warning(self, character: Char, place: Str) -> Problem {
  claim if self is :overlaps(name) | :adds_no_ink(name) {
    says_unseen(result, character, name, place)
  }

  reason = match self {
    :overlaps(name) => "the accent {name} overlaps other ink"
    :adds_no_ink(name) => "the accent {name} adds no ink"
  }

  Problem { place, message: "in {labels.show(character)}, {reason}" }
}

pub data Assembled { drawing: Drawing, flaws: List<Flaw> = [] }

// The recipe's accents, in order. A blank one stands for any that isn't drawn.
spec fn Parts.accents_for(self, recipe: Recipe) -> [Accent] {
  nothing = Drawing { ink: Set(), width: 0 }
  blank = Accent { drawing: nothing, pin: Point { x: 0, y: 0 }, anchor: :top }
  recipe.accents.map(name => @accents.get(name)?.value else blank)
}

// Whether the recipe's base and accents are there, and each accent finds its anchor.
pub spec fn Parts.can_make(self, recipe: Recipe) -> Bool {
  @letters.get(recipe.base) is some(base)
    and (every name in recipe.accents { @accents.has(name) })
    and can_stack(base.value, @accents_for(recipe))
}

// Whether the letter is just what the recipe makes of these parts.
pub spec fn Parts.makes(self, recipe: Recipe, letter: Drawing) -> Bool {
  @can_make(recipe)
    and is_stack(letter, @letters[recipe.base].value, @accents_for(recipe), recipe.accents.size)
}

// Whether the flaws name each of the first `count` accents that can't be seen, and say of no other
// that it adds no ink.
spec fn names_unseen(
  flaws: [Flaw],
  recipe: Recipe,
  base: Drawing,
  stack: [Accent],
  count: Int,
) -> Bool {
  require 0 <= count <= stack.size and stack.size == recipe.accents.size

  (every i in 0..count {
    if is_unseen(base, stack, i) {
      flaws.has(:adds_no_ink(recipe.accents[i])) or flaws.has(:overlaps(recipe.accents[i]))
    }
  })
    and every flaw in flaws {
      if flaw is :adds_no_ink(name) {
        any i in 0..count { recipe.accents[i] == name and is_unseen(base, stack, i) }
      }
    }
}

pub fn Parts.assemble(self, recipe: Recipe) -> Assembled {
  claim succeeds == @can_make(recipe)

  // However many accents there are, the letter has every pixel of its parts, and no others.
  claim if succeeds { @makes(recipe, result.drawing) }

  // An accent that can't be seen has a flaw, and no other is said to add no ink.
  claim if succeeds {
    names_unseen(
      result.flaws,
      recipe,
      @letters[recipe.base].value,
      @accents_for(recipe),
      recipe.accents.size,
    )
  }

  base = @letters.get(recipe.base) else fail Obstacle.no_base(recipe.base)
  var letter = base.value, flaws = List<Flaw>()
  spec stack = @accents_for(recipe)
  for at, name in recipe.accents {
    invariant is_stack(letter, base.value, stack, at)
    invariant every i in 0..at {
      @accents.has(recipe.accents[i])
        and drawing.anchor_after(base.value, stack, i, stack[i].anchor) is not none
    }

    invariant names_unseen(flaws, recipe, base.value, stack, at)

    placed = @accents.get(name) else fail Obstacle.no_accent(name)
    accent = placed.value
    built = letter.with_accent(accent) else fail Obstacle.no_anchor(recipe.base, accent.anchor.name)

    // A stroke through the middle is meant to cross its letter.
    overlaps = built.ink.size < letter.ink.size + accent.drawing.ink.size
    if overlaps and accent.anchor != :middle {
      flaws.push(:overlaps(name))
    } else if letter.ink.has_all(built.ink) {
      flaws.push(:adds_no_ink(name))
    }

    letter = built
  }

  Assembled { drawing: letter, flaws }
}

pub data Composed { parts: Parts, warnings: List<Problem> }

data Job { character: Char, recipe: Recipe, place: Text }

spec fn is_in(jobs: [Job], character: Char) -> Bool {
  any job in jobs { job.character == character }
}

// Whether each job has its character's recipe and place, hasn't been done, and is there only once.
spec fn are_pending(jobs: [Job], source: Sheets, parts: Parts) -> Bool {
  every j, job in jobs {
    source.requests.has(job.character)
      and source.recipe_for(job.character) == job.recipe
      and source.requests[job.character].place == job.place
      and not parts.letters.has(job.character)
      and every i in 0..j { jobs[i].character != job.character }
  }
}

fn cannot_compose(character: Char, place: Str, reason: Str) -> Problem {
  Problem { place, message: "can't compose {labels.show(character)}: {reason}" }
}

// Whether the parts have each letter that's drawn as it was drawn, and no other letter but those
// that were asked for, as their recipes make them.
pub spec fn Parts.is_from(self, source: Sheets) -> Bool {
  identical(@accents, source.accents)
    and (every character, drawn in source.letters {
      @letters.get(character) is some(letter) and identical(letter, drawn)
    })
    and every character, letter in @letters {
      source.letters.has(character)
        or (source.requests.has(character)
          and source.recipe_for(character) is some(recipe)
          and @makes(recipe, letter.value))
    }
}

// Whether the problem names the letter, its accent and its place, and says that the accent is
// hidden.
spec fn says_unseen(warning: Problem, character: Char, name: Str, place: Str) -> Bool {
  opaque
  warning.place == place
    and (warning.message == "in {labels.show(character)}, the accent {name} adds no ink"
      or warning.message == "in {labels.show(character)}, the accent {name} overlaps other ink")
}

// Whether each accent that can't be seen in a composed letter is among the problems.
pub spec fn Parts.has_unseen_accents_in(self, problems: [Problem], source: Sheets) -> Bool {
  every character, request in source.requests {
    if @letters.has(character) and source.recipe_for(character) is some(recipe) {
      @letters.get(recipe.base) is some(base) and every i, name in recipe.accents {
        if is_unseen(base.value, @accents_for(recipe), i) {
          any warning in problems { says_unseen(warning, character, name, request.place) }
        }
      }
    }
  }
}

// A base may be a composed letter too, wherever in the sheets that's asked for.
pub fn compose_all(source: Sheets) -> Composed {
  claim if succeeds { result.parts.is_from(source) }
  claim if succeeds { result.parts.has_unseen_accents_in(result.warnings, source) }
  claim if succeeds {
    every character, _ in source.requests { result.parts.letters.has(character) }
  }

  var parts = Parts { letters: source.letters, accents: source.accents }
  var waiting = List<Job>(), problems = List<Problem>(), warnings = List<Problem>()
  for character, request in source.requests {
    invariant are_pending(waiting, source, parts)
    invariant every job in waiting { not _rest.has(job.character) }
    invariant if problems.is_empty() {
      every other, _ in source.requests { _rest.has(other) or is_in(waiting, other) }
    }

    if source.recipe_for(character) is some(recipe) {
      waiting.push(Job { character, recipe, place: request.place })
    } else {
      problems.push(cannot_compose(character, request.place, Obstacle.no_recipe.text()))
    }
  }

  loop {
    invariant parts.is_from(source) and are_pending(waiting, source, parts)
    invariant parts.has_unseen_accents_in(warnings, source)
    invariant if problems.is_empty() {
      every other, _ in source.requests { parts.letters.has(other) or is_in(waiting, other) }
    }

    ready = waiting.filter(job => parts.letters.has(job.recipe.base))
    if ready.is_empty() { break }
    waiting.retain(job => not parts.letters.has(job.recipe.base))
    for at, job in ready {
      invariant parts.is_from(source) and parts.has_unseen_accents_in(warnings, source)
      invariant are_pending(waiting, source, parts) and are_pending(ready[at..], source, parts)
      invariant every other in ready { not is_in(waiting, other.character) }
      invariant if problems.is_empty() {
        every other, _ in source.requests {
          parts.letters.has(other) or is_in(waiting, other) or is_in(ready[at..], other)
        }
      }

      built = parts.assemble(job.recipe) catch obstacle {
        problems.push(cannot_compose(job.character, job.place, obstacle.text()))
        continue
      }

      warnings += built.flaws.map(flaw => flaw.warning(job.character, job.place))
      parts.letters[job.character] = Placed { value: built.drawing, place: job.place }
    }
  }

  // Each of these has a base that's missing, that failed, or that's made from the letter itself.
  for job in waiting {
    var reason = Obstacle.no_base(job.recipe.base).text()
    if source.has(job.recipe.base) { reason += ", which can't be composed" }
    problems.push(cannot_compose(job.character, job.place, reason))
  }

  if not problems.is_empty() { fail Rejected { problems } }
  Composed { parts, warnings }
}
