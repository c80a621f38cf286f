// What's shown when a call is over.
import fields
import icons { Icon }
import extra/data_table
import ../picture/residents
import ../replay
import ../rules/calls { Call }
import ../rules/clock
import ../rules/game { Game }
import ../rules/people { Person }
import ../rules/review
import ../session
import ./goals { Goals }

// Whose path stands out in the picture.
pub var highlighted: Person? = none

table verdict(stars: Int) -> Str {
  3    => "A textbook job"
  2    => "A good night's work"
  1    => "A hard night"
  else => "The next engine takes over"
}

pub view Debrief() {
  live game = session.game
  live next_call = Call.all.get(Int(@game.call) + 1)

  <div class="title" role="status">
    <h2>{verdict(review.stars(@game))}</h2>
    <p>"{@game.call.title}, {clock.shown(@game.ticks)}"</p>
  </div>
  <Goals game={@game}/>
  <div class="again">
    <button on.click={leave_for(@game.call)}><Icon name={icons.rotate_ccw}/>"Try again"</button>
    if @next_call is some(call) {
      <button class="primary" on.click={leave_for(call)}>
        "Next call"<Icon name={icons.arrow_right}/>
      </button>
    }
  </div>
  <Scrubber/>
  <Stories game={@game}/>
}

view Scrubber() {
  live time = clock.shown(replay.shown.ticks)

  <div class="scrubber">
    <button class="small" on.click={replay.toggle_playing()}>
      if replay.is_playing {
        <Icon name={icons.pause}/>"Stop"
      } else {
        <Icon name={icons.play}/>"Replay"
      }
    </button>
    <input
      type="range"
      aria-label="Moment of the call"
      aria-valuetext={@time}
      min="0"
      max={replay.last_frame}
      value={replay.frame}
      on.input={replay.seek(value)}
    />
    <time>{@time}</time>
  </div>
}

fn leave_for(call: Call) {
  @highlighted = none
  session.brief(call)
}

data Story { person: Person, name: Text, ending: Text, remarks: Text, out_at: Int? }
Story is fields.Fields

fn stories_of(game: Game) -> List<Story> {
  game.roll.residents.map(resident => Story {
    person: resident.person,
    name: resident.person.title,
    ending: review.ending(resident),
    remarks: review.remarks(resident).join(", "),
    out_at: resident.out_at,
  })
}

view Stories(game: Game) {
  live columns = [
    data_table.column("name", "Resident"),
    data_table.column("ending", "Way out", cell_class: "wrap"),
    data_table.column("out_at", "At"),
  ]
  live table =
    data_table.table(stories_of(game), story => Text(story.person.name), @columns, is_paged: true)

  <data_table.Table
    table={@table}
    label="Everyone's way out"
    cards={false}
    class="stories"
    on.pointerleave={@highlighted = none}
  >
    view row(index, row) {
      <data_table.TableRow
        table={@table}
        index={index}
        row={row}
        cell={Cell}
        on.pointerenter={@highlighted = row.record.person}
      />
    }
  </data_table.Table>
}

view Cell(story: Story, field: Text) {
  match field {
    "name" => {
      <button
        class="plain who"
        aria-label="Show the path of {story.name}"
        on.focus={@highlighted = story.person}
        on.blur={@highlighted = none}
        on.click={@highlighted = story.person}
      >
        <span class="swatch" style.--hue={residents.hue(story.person)}></span>{story.name}
      </button>
    }
    "ending" => <span class="ending" class.inside={story.out_at is none}>
      {story.ending}<small>{story.remarks}</small>
    </span>
    else => if story.out_at is some(ticks) { {clock.shown(ticks)} } else { "–" }
  }
}
