// The latest news, and the dialog that gives it. It waits to be read, and a stray tap doesn't close
// it.
import icons { Icon }
import widgets/dialog
import ./money/breed { Breed }
import ./news { News }
import ./progress { Progress }
import ./sound

pub var news: News? = none

pub fn announce_any_news(before: Progress, after: Progress) {
  @news = News.between(before, after) else return
  sound.play(:fanfare)
}

pub fn dismiss() { @news = none }

pub view Celebration(news: News, on.choose: Breed) {
  <dialog.AlertDialog aria-label={news.title()} class="light news" on.close={dismiss()}>
    <Icon name={if news.is_finale() { icons.trophy } else { icons.party_popper }}/>
    <h2 tabindex="-1" autofocus>{news.title()}</h2>
    for line in news.lines() {
      <p class="line">{line}</p>
    }
    <div class="row">
      <button on.click={dismiss()}>"Keep playing"</button>
      if news.opened() is some(next) {
        <button
          class="primary"
          on.click={
            on.choose(next)
            dismiss()
          }
        >
          "Play {next.title}"
        </button>
      }
    </div>
  </dialog.AlertDialog>
}
