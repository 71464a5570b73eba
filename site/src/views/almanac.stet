// The day, the time of day, and how long there is until the snow.
import icons { Icon }
import ../game
import ../rules/calendar { day_of, days_to_snow }
import ../words/sentences { date_of }

pub view Almanac() {
  live day = day_of(game.now.turn)
  live days_left = days_to_snow - @day

  <div class="almanac">
    <p class="date" role="status">{date_of(game.now.turn)}</p>
    <div class="days" aria-hidden="true">
      for each_day in 1..=days_to_snow {
        <span class.past={each_day < @day} class.today={each_day == @day}></span>
      }
      <Icon name={icons.snowflake}/>
    </div>
    <p class="forecast" class.soon={@days_left < 3}>
      if @days_left == 0 {
        "Snow tonight"
      } else {
        "{@days_left.with_noun("more day", "more days")} before the snow"
      }
    </p>
  </div>
}
