// A row of cards for a page of the streams, and the locked ones. It's how to lock by keyboard.
import icons { Icon }
import ../drawing/print { Rivulet }
import ../studio
import ./slider { Slider }

const cards_per_page = 10

pub view Shelf() {
  var chosen_page = 0

  live total = studio.picture.rivulets.size
  live locks = studio.locked.size
  live last_page = (@total - 1) / cards_per_page
  live page = min(@chosen_page, @last_page)

  // A card that's removed hears nothing more, so the shelf puts out the stream that it lit.
  <div
    class="shelf"
    tabindex="-1"
    on.focus={studio.point_at(none)}
    on.pointerleave={studio.point_at(none)}
  >
    <div class="caption">
      <p id="tally" role="status">
        if @locks == 0 {
          <strong>"{@total.with_noun("stream", "streams")}. "</strong>
          "Click one to lock it, on the print or here."
        } else {
          <strong>"{@locks} of {@total.with_noun("stream", "streams")} locked. "</strong>
          "Reshuffle changes the rest."
        }
      </p>
      if @locks > 0 {
        <button class="link" on.click={studio.unlock_all()}>"Unlock all"</button>
      }
    </div>
    <div class="pages">
      <small>"Longest"</small>
      <Slider
        aria-label="Which streams have cards"
        aria-valuetext="From stream {@page * cards_per_page + 1}"
        min="0"
        max={@last_page}
        level={@page}
        on.slide={@chosen_page = value}
      />
      <small>"Shortest"</small>
    </div>
    <ul aria-label="Streams">
      for i, rivulet in studio.picture.rivulets key i {
        if i / cards_per_page == @page or studio.locked.has(rivulet.id) {
          <Card rivulet={rivulet} rank={i + 1}/>
        }
      }
    </ul>
  </div>
}

view Card(rivulet: Rivulet, rank: Int) {
  live is_locked = studio.locked.has(rivulet.id)

  <li>
    <button
      class="plain choice"
      aria-label="Lock stream {rank}"
      aria-pressed={@is_locked}
      on.click={studio.toggle_lock(rivulet.id)}
      on.pointerenter={studio.point_at(rank - 1)}
      on.pointerleave={studio.point_at(none)}
      on.focus={studio.point_at(rank - 1)}
      on.blur={studio.point_at(none)}
    >
      <svg
        viewBox={rivulet.bounds.view_box()}
        aria-hidden="true"
        style.background-color="{studio.picture.paper}"
      >
        <path d={rivulet.path} fill="{rivulet.color}"/>
      </svg>
    </button>
    if @is_locked {
      <span class="seal"><Icon name={icons.lock}/></span>
      <button
        class="icon small"
        aria-label="Change the color of stream {rank}"
        data-tip="Change its color"
        on.click={studio.give_next_ink(rivulet.id)}
      >
        <Icon name={icons.paint_bucket}/>
      </button>
    }
  </li>
}
