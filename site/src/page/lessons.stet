// Four experiments that the page can run by itself, with a caption for each chapter.
import shading { Vec2 }
import ../world/clock { dawn_begins, dusk_begins, night_begins, ticks_per_day }
import ../world/continent
import ../world/migration { Migration, age_when_seen }
import ../world/tricks { Magnet, Tricks }

pub table Lesson | title: Str {
  magnet         | "A magnet at dusk"
  sunset         | "A false sunset"
  stars          | "A turned sky"
  split          | "A flock divided"
}

// From `tick`, counted from the lesson's first morning, these tricks apply and this caption shows.
pub data Chapter { tick: Int, tricks: Tricks = Tricks {}, caption: Text }

// A lesson at one tick. `nest` and `age` are its flock's, and the age is negative before its
// morning.
pub data Showing { lesson: Lesson, nest: Vec2, age: Int }

const second_dusk = ticks_per_day + dusk_begins
const second_night = ticks_per_day + night_begins
const third_dusk = second_dusk + ticks_per_day
const third_night = second_night + ticks_per_day
const third_dawn = 2 * ticks_per_day + dawn_begins

// The chapter that the lesson has reached, or none before its first.
pub fn Showing.chapter(self) -> Chapter? { @chapters().last_where(chapter => chapter.tick <= @age) }

// Does to the world whatever is due at this tick. Between chapters the viewer is free to interfere.
pub fn Showing.direct(self, edit world: Migration, edit tricks: Tricks) {
  chapter = @chapters().first_where(chapter => chapter.tick == @age) else return
  tricks = chapter.tricks
  if @lesson == :split and chapter.tick == age_when_seen { world.weather.paint(:haze, @nest) }
}

// Removes the tricks that are as the lesson left them. Any that the viewer has changed are theirs.
pub fn Showing.take_back(self, edit tricks: Tricks) {
  played = @chapter()?.tricks else return
  if tricks.sunset == played.sunset { tricks.sunset = 0 }
  if tricks.stars == played.stars { tricks.stars = 0 }
  if tricks.magnet == played.magnet { tricks.magnet = none }
}

pub fn Showing.is_over(self) -> Bool {
  length = match @lesson {
    :magnet | :sunset => third_dawn
    :stars => third_dawn + 20
    :split => ticks_per_day
  }

  @age >= length
}

fn Showing.chapters(self) -> List<Chapter> {
  // Each trick is turned the way that sends the flock inland, and not out to sea.
  inland = if @nest.x < continent.size / 2 { -1 } else { 1 }
  match @lesson {
    :magnet => magnet_at_dusk(Tricks { magnet: Magnet { at: @nest, turn: -120 * inland } })
    :sunset => false_sunset(Tricks { sunset: 45 * inland })
    :stars => turned_sky(Tricks { stars: 70 * inland })
    :split => flock_divided(Tricks { magnet: Magnet { at: @nest, turn: -160 * inland } })
  }
}

fn magnet_at_dusk(tricks: Tricks) -> List<Chapter> {
  [
    Chapter {
      tick: age_when_seen,
      tricks,
      caption: "A magnet lies under a feeding flock, and turns the field.",
    },
    Chapter {
      tick: dusk_begins,
      tricks,
      caption: "The field and the sunset disagree, so each bird corrects the field.",
    },
    Chapter {
      tick: night_begins,
      caption: "The magnet is gone and every cue is true. But the birds still apply their correction, and the fan bends.",
    },
    Chapter {
      tick: dawn_begins,
      caption: "Dawn finds them off course, and they carry the false correction all day.",
    },
    Chapter {
      tick: second_dusk,
      caption: "An honest dusk. They compare again, but unlearn only part of it.",
    },
    Chapter {
      tick: second_night,
      caption: "The fan is still bent, though less. This is yesterday's correction, and only more dusks can undo it.",
    },
    Chapter { tick: third_dusk, caption: "Another honest dusk, and they unlearn more." },
    Chapter {
      tick: third_night,
      caption: "The fan has nearly recovered. It's violet now, since the birds lean on the stars, which never let them down.",
    },
  ]
}

fn false_sunset(tricks: Tricks) -> List<Chapter> {
  [
    Chapter { tick: age_when_seen, tricks, caption: "Today the sun will set in the wrong place." },
    Chapter {
      tick: dusk_begins,
      tricks,
      caption: "Birds everywhere turn two good compasses toward it.",
    },
    Chapter {
      tick: night_begins,
      caption: "The sunset is long gone, but its lie lives on in the other two compasses. Every fan swings round.",
    },
    Chapter {
      tick: dawn_begins,
      caption: "Nothing can warn them, since the stars and the field agree.",
    },
    Chapter {
      tick: second_dusk,
      caption: "The true sunset is the odd one out. It still teaches, but one dusk isn't enough.",
    },
    Chapter {
      tick: second_night,
      caption: "The fans that were fooled are still bent, though less. This is yesterday's correction, and only more dusks can undo it.",
    },
    Chapter { tick: third_dusk, caption: "Another honest dusk, and they unlearn more." },
    Chapter {
      tick: third_night,
      caption: "Most of the error is gone, and the fans have nearly recovered.",
    },
  ]
}

fn turned_sky(tricks: Tricks) -> List<Chapter> {
  [
    Chapter {
      tick: age_when_seen,
      caption: "This trick is played in the air, so first the birds get an honest dusk.",
    },
    Chapter {
      tick: night_begins + 25,
      tricks,
      caption: "The stars turn. Each bird splits the difference between them and the field, and the fans bend at once.",
    },
    Chapter {
      tick: second_dusk,
      tricks,
      caption: "At dusk they catch the stars out, and begin to correct them.",
    },
    Chapter { tick: second_night, tricks, caption: "The fans are still bent, though less." },
    Chapter {
      tick: third_dusk,
      tricks,
      caption: "Another dusk, and they correct the stars further.",
    },
    Chapter {
      tick: third_night,
      tricks,
      caption: "Birds that have had both dusks now fly nearly true under a false sky.",
    },
    Chapter {
      tick: third_night + 35,
      caption: "The stars are put back. The correction has become the error, and the fans bend the other way.",
    },
  ]
}

fn flock_divided(tricks: Tricks) -> List<Chapter> {
  [
    Chapter {
      tick: age_when_seen,
      tricks,
      caption: "A magnet lies under the flock, and haze will hide the sunset.",
    },
    Chapter {
      tick: dusk_begins,
      tricks,
      caption: "With no referee, each bird believes the compass that it trusts more.",
    },
    Chapter {
      tick: night_begins,
      caption: "Some corrected the field by the stars, and others the stars by the field. The flock splits in two.",
    },
  ]
}
