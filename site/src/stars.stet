// A row of stars, of which the first few are won.
import icons { Icon }
import ./score { Award }

pub view Stars(won: Int, count: Int = Award.all.size) {
  for star in 0..count {
    <span class="star" class.won={star < won}><Icon name={icons.star}/></span>
  }
}
