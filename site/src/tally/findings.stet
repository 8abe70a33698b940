// Says what could explain the differences, and offers to put the books or the count right.
import icons { Icon }
import widgets/menus
import ../books
import ../forms/arrival_form { ArrivalDraft }
import ../forms/forms
import ../forms/move_form { MoveDraft }
import ../rules/calendar { Calendar }
import ../rules/edits { Edit }
import ../rules/herd { Class, Group }
import ../rules/moves { Head, closing_day }
import ../rules/paddock { verdict }
import ../rules/suggestions { Suggestion, review }
import ../rules/suspects { Suspect, book_entries, corrected_count }
import ../rules/words { describe }

// This outlasts the tally's screen, but isn't saved.
var ruled_out_in = Map<Calendar, List<Group>>()

task forget_with_the_books {
  restart on books.edition, books.farm.name

  @ruled_out_in.clear()
}

pub view Findings() {
  live ruled_out: List<Group> = @ruled_out_in.get(books.calendar) else []
  live found = review(books.season, @ruled_out)

  <section id="findings" class="findings" aria-label="Explanations" tabindex="-1">
    match verdict(books.ledger, books.season.count) {
      :agrees => <div class="leaf all-clear">
        <Icon name={icons.circle_check}/>
        <h2>"Every animal is accounted for"</h2>
        <p>"The books agree with the farmer's count in all five classes."</p>
      </div>
      :uncounted(_) => <div class="leaf finding">
        <h2>"Enter the farmer's count"</h2>
        <p>"Fill in the table's shaded rows for 31 May. Put 0 for a class that has no animals."</p>
      </div>
      :differs(_) => <h2>"What could explain the differences"</h2>
    }
    for suggestion in @found.suggestions key suggestion[0].card.group {
      <Suggested
        suggestion={suggestion}
        on.rule_out={
          @ruled_out_in[books.calendar] = @ruled_out + suggestion.map(it => it.card.group)
        }
      />
    }
    for class in Class.all {
      gap = @found.unexplained[Int(class)]
      if gap != 0 { <Unexplained class={class} gap={gap}/> }
    }
    if not @ruled_out.is_empty() {
      <button class="link" on.click={@ruled_out_in[books.calendar] = []}>
        "Look again at what was ruled out"
      </button>
    }
  </section>
}

// The same button may now offer something else, so it mustn't keep the focus for a second Enter.
fn follow(change: Edit, summary: Str) {
  books.save(change, summary, only_if_unchanged: true)
  Window.focus("findings")
}

view Suggested(suggestion: Suggestion, on.rule_out) {
  <article class="leaf finding">
    for suspect in suggestion key suspect.card.group {
      <h3 class="class-dot of-{suspect.card.group.class.name}">{headline(suspect)}</h3>
      <p>{reason(suspect)}</p>
    }
    <div class="row">
      if book_entries(suggestion, books.calendar.last_day()) is some(entries) {
        <button
          class="small"
          on.click={follow(:record(entries), "{entries.map(describe).join(". ")}.")}
        >
          if entries[0].change is :move_up(_) { "Record the move up" } else { "Reclass them" }
        </button>
      }
      if corrected_count(suggestion, books.season.count) is some(count) {
        <button class="small" on.click={follow(:recount(count), "Corrected the farmer's count.")}>
          if suggestion[0].counted_as is none {
            "Add them to the count"
          } else {
            "Correct the count"
          }
        </button>
      }
      <button class="small ghost" on.click={on.rule_out()}>"Rule out"</button>
    </div>
  </article>
}

fn headline(suspect: Suspect) -> Text {
  card = suspect.card
  who = if suspect.head == card.head {
    "The {card.head}"
  } else {
    "{suspect.head} of the {card.head}"
  }

  how = if suspect.counted_as is some(class) {
    "counted as {class.noun}"
  } else {
    "left out of the count"
  }

  "{who} {card.group.name} may have been {how}"
}

fn reason(suspect: Suspect) -> Text {
  noun = suspect.card.group.class.noun
  if suspect.counted_as is none {
    "These {noun} are away grazing, but the farm still owns them."
  } else if suspect.is_usual() {
    "They were here at opening, and the books have never moved them up from {noun}."
  } else if suspect.is_old_habit() {
    "The books moved them up this season, and now have them as {noun}."
  } else {
    "The books have them as {noun}. Only the numbers point to this group."
  }
}

view Unexplained(class: Class, gap: Int) {
  <article class="leaf finding of-{class.name}">
    if gap < 0 {
      <h3 class="class-dot">"{class.title}: {-gap} short, still unexplained"</h3>
      <p>"Look for a sale or a death that wasn't written down."</p>
      <div class="row"><MissingMenu class={class} head={-gap}/></div>
    } else {
      draft = ArrivalDraft {
        arrival: :found,
        day: books.calendar.last_day(),
        class,
        head: Head.of(gap),
      }
      <h3 class="class-dot">"{class.title}: {gap} over, still unexplained"</h3>
      <p>"Look for a birth or a purchase that wasn't written down, or a stray from next door."</p>
      <div class="row">
        <button class="small" on.click={forms.open(:arrival(draft))}>"Record as found"</button>
      </div>
    }
  </article>
}

view MissingMenu(class: Class, head: Int) {
  <menus.Menu class="small">
    view label() { "Record as missing" }
    for card in books.ledger.cards(closing_day).filter(it => it.group.class == class)
        key card.group {
      draft = MoveDraft {
        day: books.calendar.last_day(),
        head: Head.of(min(head, card.head)) else 1,
        group: card.group,
        change: :leave(:missing),
        keeps_head: true,
      }
      <menus.MenuItem on.click={forms.open(:new_entry(draft))}>
        "From {card.group.name} ({card.head})"
      </menus.MenuItem>
    }
  </menus.Menu>
}
