import json
import ./drawing/print { Print }
import ./rules/samples { blotted }
import ./word { longest_word }

test "what's kept outlasts a new setting just when the tiles stay the same" {
  first = Setting { word: "a b", shape: :square, grain: :coarse }
  next = each(
    Setting { ..first, word: " A  B" },
    Setting { ..first, word: "a 水b" },
    Setting { ..first, word: "ab" },
    Setting { ..first, word: "b a" },
    Setting { ..first, word: "á b" },
    Setting { ..first, shape: :portrait },
    Setting { ..first, grain: :medium },
  )

  shown = Pattern(first.layout(), Mix {}, 1, Kept {})
  var before =
    Design { setting: first, locked: [shown.streams[0].id] }.dealt_again(shown, Mix {}, 1)
  before.handwork = Handwork {}.with_turn(first.layout(), shown, 0)
  has_same_tiles = next.layout() == first.layout()
  expect before.with_setting(next)
    == Design { ..(if has_same_tiles { before } else { Design {} }), setting: next }
}

// Random text would be nearly all left out, so the words are made of these.
const characters = "WIßﬃếįởḻ\u{323}Q.'-♥  水".char_list()

test "any word on any sheet makes a print, with water in the word if it has letters" (
  picks: List<u8>,
  shape: Shape,
  grain: Grain,
  mix: Mix,
  seed: Int,
  clarity: Clarity,
) {
  set_time_limit(240s)
  chosen = picks[..min(picks.size, longest_word)]
  word = chosen.map(it => "{characters[Int(it) % characters.size]}").join("")
  layout = Setting { word, shape, grain }.layout()
  streams = Pattern(layout, mix, seed, Kept {}).streams
  expect Print(layout, streams, :night, clarity).rivulets.size == streams.size
  expect streams.any(stream => stream.is_in_word) != spell(word).words.is_empty()
}

type Step = turn(u8) | recolor(u8) | toggle_lock(u8) | reshuffle

// The steps are all on a few tiles, so that they act on each other's streams.
test "through any turns, inks, locks and deals, each changes only what it's meant to" (
  blots: [(u8, u8); 2],
  start: u8,
  steps: [Step; 10],
) {
  set_time_limit(240s)
  layout = blotted(blots)
  var design = Design {}, before = design.pattern(layout)
  for seed, step in steps {
    pick = match step {
      :turn(it) | :recolor(it) | :toggle_lock(it) => Int(it)
      :reshuffle => 0
    }

    tile = Size((Int(start) + pick % 4) % layout.tiles.size)
    nearby = before.streams.filter(it => it.is_on(tile))
    stream = nearby[pick / 4 % nearby.size]
    locked = before.streams.filter(it => design.locked.has(it.id))
    var expected = copy before.streams
    match step {
      :turn(_) => {
        turned = design.with_turn(layout, before, tile) catch _ { continue }
        var around = turned
        for _ in 0..3 {
          around = around.with_turn(layout, around.pattern(layout), tile)
        }

        expect around.pattern(layout) == before
        design = turned
        expected.retain(it => locked.has(it) or not it.is_on(tile))
      }
      :recolor(_) => {
        design = design.with_next_ink(stream)
        for edit it in expected {
          if it.id == stream.id { it.ink = (it.ink + 1) % ink_count }
        }
      }
      :toggle_lock(_) => design = design.with_lock_toggled(stream.id)
      :reshuffle => {
        design = design.dealt_again(before, Mix {}, seed)
        expected = locked
      }
    }

    after = design.pattern(layout)
    expect expected.all(it => after.streams.has(it))
    expect json.decode<Design>(json.encode(design)).fitted_to(layout) == design
    before = after
  }
}

test "a stream that was given an ink keeps it through a turn, and has it after four" {
  layout = Setting { word: "" }.layout()
  var design = Design {}

  // She may have turned another tile first, or tried this one all the way round.
  for tile in each<List<Size>>([], [0], [21, 21, 21, 21]) {
    design = design.with_turn(layout, design.pattern(layout), tile)
  }

  design = design.with_next_ink(design.pattern(layout).streams[0])
  before = design.pattern(layout)
  for _ in 0..4 {
    design = design.with_turn(layout, design.pattern(layout), 21)
    expect design.pattern(layout).streams[0].ink == before.streams[0].ink
  }

  expect design.pattern(layout).streams == before.streams
}

test "a saved turn is dropped if it's now off the sheet, or would cross a letter's edge" {
  setting = Setting { word: "S", grain: :coarse }
  layout = setting.layout()
  dealt = Design { setting }.pattern(layout)
  var handwork = Handwork {}, sound = Handwork {}
  handwork.turns[layout.tiles.size] = 1
  for tile, face in dealt.faces {
    handwork.turns[tile] = 1
    if is_sound(layout, tile, face.turned(1)) { sound.turns[tile] = 1 }
  }

  expect 0 < sound.turns.size < layout.tiles.size
  reopened = Design { setting, handwork }.reopened()
  expect reopened == Design { setting, handwork: sound }
  expect reopened.pattern(layout).faces != dealt.faces
}
