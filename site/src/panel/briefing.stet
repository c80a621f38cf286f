// What's shown before a call begins.
import icons { Icon }
import ../records
import ../rules/calls { Call }
import ../session
import ./goals { Goals, Star }
import ./help { Basics }

pub view Briefing() {
  live chosen = session.game.call

  <p class="lead">
    "Sixteen people are asleep on six floors. You have three firefighters, one hose and three minutes."
  </p>
  <div class="calls" role="group" aria-label="Calls">
    for call in Call.all {
      <button
        class="plain call"
        aria-pressed={call == @chosen}
        aria-label={call.title}
        aria-description="Best so far: {records.best(call)} of 3 stars"
        on.click={session.brief(call)}
      >
        <strong>{call.title}</strong>
        <span class="stars" id="stars-{call.name}">
          for place in 0..3 { <Star is_earned={place < records.best(call)}/> }
        </span>
        if call == @chosen { <span class="story">{calls.briefing(call)}</span> }
      </button>
    }
  </div>
  <Goals game={session.game}/>
  <button class="primary" autofocus on.click={session.begin()}>
    <Icon name={icons.siren}/>"Take the call"
  </button>
  <Basics/>
}
