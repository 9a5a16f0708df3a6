import ./drawing/print { Print }

test "what's kept outlasts a new setting just when the tiles stay the same" {
  first = Setting { word: "a b", shape: :square, grain: :coarse }
  next = each(
    Setting { ..first, word: " A  B" },
    Setting { ..first, word: "a 水b" },
    Setting { ..first, word: "ab" },
    Setting { ..first, word: "b a" },
    Setting { ..first, word: "á b" },
    Setting { ..first, shape: :portrait },
    Setting { ..first, grain: :medium },
  )

  shown = Pattern(first.layout(), Mix {}, 1, Kept {})
  before = Design { setting: first, locked: [shown.streams[0].id] }.dealt_again(shown, Mix {}, 1)
  has_same_tiles = next.layout() == first.layout()
  expect before.with_setting(next)
    == Design { ..(if has_same_tiles { before } else { Design {} }), setting: next }
}

// Random text would be nearly all left out, so the words are made of these.
const characters = "WIßﬃếįởḻ\u{323}Q.'-♥  水".char_list()

test "any word on any sheet makes a print, with water in the word if it has letters" (
  picks: List<u8>,
  shape: Shape,
  grain: Grain,
  mix: Mix,
  seed: Int,
  clarity: Clarity,
) {
  set_time_limit(240s)
  chosen = picks[..min(picks.size, longest_word)]
  word = chosen.map(it => "{characters[Int(it) % characters.size]}").join("")
  layout = Setting { word, shape, grain }.layout()
  streams = Pattern(layout, mix, seed, Kept {}).streams
  expect Print(layout, streams, :night, clarity).rivulets.size == streams.size
  expect streams.any(stream => stream.is_in_word) != spell(word).words.is_empty()
}
