test "what's kept outlasts a new setting just when the tiles stay the same" {
  first = Setting { word: "a b", shape: :square, grain: :coarse }
  next = each(
    Setting { ..first, word: " A  B" },
    Setting { ..first, word: "a 水b" },
    Setting { ..first, word: "ab" },
    Setting { ..first, word: "b a" },
    Setting { ..first, word: "á b" },
    Setting { ..first, shape: :portrait },
    Setting { ..first, grain: :medium },
  )

  shown = Pattern(first.layout(), Mix {}, 1, Kept {})
  before = Design { setting: first, locked: [shown.streams[0].id] }.dealt_again(shown, Mix {}, 1)
  has_same_tiles = next.layout() == first.layout()
  expect before.with_setting(next)
    == Design { ..(if has_same_tiles { before } else { Design {} }), setting: next }
}
