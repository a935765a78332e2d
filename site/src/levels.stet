// The rooms that come with the game, in the order that they're meant to be played.
import ./room { Room }
import ./routine { Routine }

pub table Act | title: Str {
  warm_up     | "Warm-up"
  new_mirrors | "New mirrors"
  showtime    | "Showtime"
  encore      | "Encore"
}

// The id names a level in links and in saved scores, so it mustn't change.
pub data Level { key id: Text, act: Act, title: Text, tip: Text, par: Size, room: Room }

pub fn find(id: Str) -> Level? { all.first_where(level => level.id == id) }

// Levels are numbered from 1.
pub fn Level.number(self) -> Int {
  (all.find_where(level => level.id == @id) else panic("{@id} isn't listed")) + 1
}

pub fn Level.next(self) -> Level? { all.get(@number()) }

pub spec fn is_finished_by(level: Level, routine: Routine) -> Bool {
  routine.room == level.room and routine.position.is_finish(level.room)
}

// The letters are those of `plan.Tile`.
fn drawn(rows: Str) -> Room {
  room.from_code(rows) else panic("this isn't a room:\n{rows}")
}

pub const all: List<Level> = [
  Level {
    id: "first-steps",
    act: :warm_up,
    title: "First Steps",
    tip: "Somersault Nora to her star, and Aron mirrors her to his moon. Every third somersault lands a twin upright.",
    par: 3,
    room: drawn("""
      t...p
      N...A
      .....
      dn.ak
      """),
  },
  Level {
    id: "long-way-round",
    act: :warm_up,
    title: "The Long Way Round",
    tip: "Two somersaults would reach the mats, but flat on their backs. Take the scenic route.",
    par: 6,
    room: drawn("""
      k.b.u
      .N.A.
      .....
      .n.a.
      """),
  },
  Level {
    id: "bump",
    act: :warm_up,
    title: "Bump!",
    tip: "Furniture stops one twin while the other tumbles on. Whoever is stopped stays the same way up.",
    par: 4,
    room: drawn("""
      N.A..
      a.t..
      .n...
      ...ss
      """),
  },
  Level {
    id: "wallflower",
    act: :warm_up,
    title: "Wallflower",
    tip: "A wall is as good as furniture for keeping a twin waiting.",
    par: 6,
    room: drawn("""
      AN...
      .sss.
      ...p.
      a...n
      """),
  },
  Level {
    id: "still-pond",
    act: :warm_up,
    title: "Still Pond",
    tip: "This mirror lies across the room, so it swaps up and down, and leaves left and right alone.",
    par: 7,
    room: drawn("""
      .A...
      .bbb.
      a..n.
      ..d..
      .N...
      """),
  },
  Level {
    id: "on-the-slant",
    act: :warm_up,
    title: "On the Slant",
    tip: "A slanting mirror turns corners. The matching arrows show where Aron goes for each of Nora's.",
    par: 6,
    room: drawn("""
      bb...
      ck.a.
      N..h.
      .An..
      .....
      """),
  },
  Level {
    id: "lets-pretend",
    act: :new_mirrors,
    title: "Let's Pretend",
    tip: "When the twins share a row, a column or a diagonal, they can declare a new mirror. It counts as a move, and you'll need one here.",
    par: 5,
    room: drawn("""
      ssn.p
      A...N
      ..a..
      .....
      """),
  },
  Level {
    id: "corner-to-corner",
    act: :new_mirrors,
    title: "Corner to Corner",
    tip: "Knock the twins out of step, and watch for a diagonal.",
    par: 7,
    room: drawn("""
      abb..
      A...N
      .t...
      .....
      ss.n.
      """),
  },
  Level {
    id: "drum-roll",
    act: :new_mirrors,
    title: "Drum Roll",
    tip: "Their mats are far from mirror images. Which mirror would suit them better?",
    par: 8,
    room: drawn("""
      ss...
      ..A..
      .....
      ..N.a
      d.nck
      """),
  },
  Level {
    id: "narrow-door",
    act: :new_mirrors,
    title: "The Narrow Door",
    tip: "One at a time through the gap, please.",
    par: 9,
    room: drawn("""
      ..a.u
      ...np
      bbAbb
      .....
      N....
      """),
  },
  Level {
    id: "teddys-picnic",
    act: :new_mirrors,
    title: "Teddy's Picnic",
    tip: "Lining up doesn't mean that you have to declare. Wait for the mirror that you want.",
    par: 10,
    room: drawn("""
      .nssss
      ......
      Nt.t.A
      ....c.
      .....a
      """),
  },
  Level {
    id: "second-thoughts",
    act: :new_mirrors,
    title: "Second Thoughts",
    tip: "One new mirror is good. Two can be better.",
    par: 9,
    room: drawn("""
      ....p
      .hN.A
      .ss.a
      ....n
      kd...
      """),
  },
  Level {
    id: "hide-and-seek",
    act: :showtime,
    title: "Hide and Seek",
    tip: "The twins don't have to see each other to line up.",
    par: 11,
    room: drawn("""
      .Nun.p
      .Ak..t
      ......
      .sss.a
      ......
      """),
  },
  Level {
    id: "story-time",
    act: :showtime,
    title: "Story Time",
    tip: "A twin can cross her own mat as often as she likes. Only the ending counts.",
    par: 12,
    room: drawn("""
      .nbbbb
      ..Nt..
      ......
      ....d.
      ssa..A
      """),
  },
  Level {
    id: "pony-express",
    act: :showtime,
    title: "Pony Express",
    tip: "Try working backward. What could the last move be?",
    par: 13,
    room: drawn("""
      ssss.a
      ...p..
      ...A..
      .hh..n
      ......
      N...ck
      """),
  },
  Level {
    id: "the-fort",
    act: :showtime,
    title: "The Fort",
    tip: "There's one way in, and only Aron's mat is inside.",
    par: 14,
    room: drawn("""
      bb....
      t.a...
      k.....
      ssss.c
      .n....
      ....NA
      """),
  },
  Level {
    id: "rainy-day",
    act: :showtime,
    title: "Rainy Day",
    tip: "Every toy is out. Make them useful.",
    par: 16,
    room: drawn("""
      p...bbb
      A...u..
      .Nsss.a
      .....nt
      .....h.
      ...d...
      """),
  },
  Level {
    id: "grand-finale",
    act: :showtime,
    title: "Grand Finale",
    tip: "Take a deep breath. The whole family is watching.",
    par: 22,
    room: drawn("""
      ...p...
      .t.uA.N
      .nak.bb
      ..ss...
      ..h....
      ....cd.
      sss....
      """),
  },
  Level {
    id: "seeing-double",
    act: :encore,
    title: "Seeing Double",
    tip: "The twins pretend that the jack-in-the-box has a reflection too. That pretend jack stops them just as furniture does.",
    par: 5,
    room: drawn("""
      N..kA
      n....
      ...j.
      ...ua
      """),
  },
  Level {
    id: "off-my-mat",
    act: :encore,
    title: "Off My Mat!",
    tip: "Nobody can land on a mat while a pretend jack is on it. When a new mirror is offered, an outline shows where it would go.",
    par: 7,
    room: drawn("""
      .s...
      .NaA.
      n..bj
      ....t
      """),
  },
  Level {
    id: "scoot-over",
    act: :encore,
    title: "Scoot Over",
    tip: "Sliding the mirror doesn't change how Aron copies, but it does shift the pretend jack.",
    par: 7,
    room: drawn("""
      .....
      a.kj.
      A..Nn
      .b.d.
      """),
  },
  Level {
    id: "doorstop",
    act: :encore,
    title: "Doorstop",
    tip: "A pretend jack can be a help. Put it where it will keep one twin waiting.",
    par: 9,
    room: drawn("""
      .A.tN
      h.kn.
      p....
      .j...
      .a...
      """),
  },
  Level {
    id: "pair-of-jacks",
    act: :encore,
    title: "A Pair of Jacks",
    tip: "One new mirror moves every pretend jack at once, so check all the outlines before you declare.",
    par: 12,
    room: drawn("""
      ..sju.
      ......
      .n...A
      kp.a.t
      .jcN..
      """),
  },
  Level {
    id: "curtain-call",
    act: :encore,
    title: "Curtain Call",
    tip: "A jack casts nothing onto furniture or beyond a wall, so each mirror sets the stage differently. Take a bow!",
    par: 18,
    room: drawn("""
      ...n.j
      ..jh..
      ....cs
      ....u.
      k.a.j.
      .bpNA.
      """),
  },
]
