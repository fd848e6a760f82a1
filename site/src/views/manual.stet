// The trade manual. It has a tip for each weakness, one for a learner who has none in particular,
// and one on strays.
import ./plates { Plate }
import ./topics { Topic }

data Tip { number: Int, title: Text, advice: Text }

fn tip_for(topic: Topic) -> Tip {
  match topic {
    :basics => Tip {
      number: 1,
      title: "Fix every point from two scribbles",
      advice: "One scribble only tells you the neighborhood. Find one that’s level with the point, "
        + "and another that’s plumb above or below it, and mark where those two lines meet. Sight "
        + "from a tip or a corner, and never from a scribble as a whole.",
    }
    :drift(way) => Tip {
      number: 2,
      title: "Measure from both sides",
      advice: "A hand that lands {way.words} does it every time, so the line looks sound from the "
        + "lift. Catch the point between two scribbles, and compare the space on each side with "
        + "the photo. Whatever one space gains, the other loses, so the lean shows double.",
    }
    :twins => Tip {
      number: 3,
      title: "Know a scribble by its neighbor",
      advice: "Anyone who fills a wall with scribbles repeats a few. Before you measure from one, "
        + "name it aloud along with the one beside it. Then find that same pair on the wall. If "
        + "the neighbor is wrong, you’re looking at the twin.",
    }
    :gaps => Tip {
      number: 4,
      title: "String a line across the gap",
      advice: "The eye is a poor judge of a long distance, and a good judge of a straight line. "
        + "Imagine a string through the point, between scribbles on opposite sides of the bare "
        + "patch. Stretch a second string across the first, and mark where they meet.",
    }
    :strays => Tip {
      number: 5,
      title: "Find the stray, and touch it up",
      advice: "One wild mark can cave in a whole face. A mark that’s off by more than three times the "
        + "allowance is a stray, and fails the wall however good the rest are. Step back, look for "
        + "the ring, and choose the flagged patch. Touch up, or T, wipes just its three marks for "
        + "you to place again. Your level and your logbook still go by your first try.",
    }
  }
}

pub view ManualPage(topic: Topic, children: view()) {
  live tip = tip_for(topic)

  <article class="manual-page">
    <header class="eyebrow">
      <span>"The Wall Painter’s Manual"</span><span>"No. {@tip.number}"</span>
    </header>
    <h2>{@tip.title}</h2>
    <Plate topic={topic}/>
    <p class="advice">{@tip.advice}</p>
    children()
  </article>
}
