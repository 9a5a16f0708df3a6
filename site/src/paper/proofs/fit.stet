part of fit

// The proof of fit's claims. None of this runs. The sheet is centered, so a tile has as much room
// as the least box about the center that holds it.

spec fn is_least_box(layout: Layout, letters: Cells) -> Bool {
  sheet = layout.stencil.sheet
  (every tile in layout.tiles {
    if holds_letter(layout, tile.square) {
      box_around(sheet, tile.square).width <= letters.width
        and box_around(sheet, tile.square).height <= letters.height
    }
  })
    and (any tile in layout.tiles {
      holds_letter(layout, tile.square) and box_around(sheet, tile.square).width == letters.width
    })
    and any tile in layout.tiles {
      holds_letter(layout, tile.square) and box_around(sheet, tile.square).height == letters.height
    }
}

spec fn Fit.room_beside(self, box: Cells) -> Int {
  across = @scale.cells * @paper.width - @scale.length * box.width
  down = @scale.cells * @paper.height - @scale.length * box.height
  min(across, down) - @finely(@margin)
}

proof fn room_is_that_of_box(fit: Fit, square: Square, letters: Cells) {
  spec box = box_around(fit.sheet, square)
  claim fit.room_around(square) == fit.room_beside(box)
  claim if box.width <= letters.width and box.height <= letters.height {
    fit.room_beside(box) >= fit.room_beside(letters)
  }
}

proof fn letters_have_room(fit: Fit, layout: Layout, letters: Cells) {
  require fit.sheet == layout.stencil.sheet and is_least_box(layout, letters)
  claim every tile in layout.tiles {
    if holds_letter(layout, tile.square) {
      fit.room_around(tile.square) >= fit.room_beside(letters)
    }
  } by {
    room_is_that_of_box(fit, tile.square, letters)
  }

  claim any tile in layout.tiles {
    holds_letter(layout, tile.square) and fit.room_around(tile.square) == fit.room_beside(letters)
  }

  prove every tile in layout.tiles {
    fit.room_around(tile.square) == fit.room_beside(box_around(fit.sheet, tile.square))
  }
}

proof fn scales_are_ordered(a: Scale, b: Scale, c: Scale) {
  claim if not b.is_under(a) and not c.is_under(b) { not c.is_under(a) }
}
