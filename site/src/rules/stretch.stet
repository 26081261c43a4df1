// Chooses the call for a station that a visitor builds, so that it belongs where it stands.
import ./calendar { date_of, day_reached_by, midway }
import ./cubicle { Cubicle, Topic }
import ./grid { Point }
import ./red_line { position }
import ./small_talk { Kind, kind_on }

// The call for a station that will be the next after this position on the finished line.
pub fn topic_after(stop: Int, way: [Point], cubicles: [Cubicle]) -> Topic {
  dated = cubicles.filter_map(it => some((try it.date_on_line(), position(way, it))))
  earlier = dated.filter(it => it.1 <= stop).max_by(it => it.1)?.0 else date_of(0)
  later = dated.filter(it => it.1 > stop).min_by(it => it.1)?.0 else earlier
  date = midway(earlier, later)

  stretch = day_reached_by(date)
  topics = cubicles.filter_map(cubicle => cubicle.station?.topic)
  if not topics.any(topic => topic.stretch() == stretch) { return :stretch_call(date) }
  :small_talk(topics.count(topic => kind_used_by(topic) == kind_on(stretch)), date)
}

// The older asides have used up some of the everyday names.
fn kind_used_by(topic: Topic) -> Kind? {
  match topic {
    :aside(_, _) => Kind.everyday
    :small_talk(_, date) => kind_on(day_reached_by(date))
    :story(_) | :stretch_call(_) => none
  }
}
