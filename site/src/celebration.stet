// The dialog that gives the news. It waits to be read, and a stray tap doesn't close it.
import icons { Icon }
import widgets/dialog
import ./news { News }
import ./session

pub view Celebration(news: News) {
  <dialog.AlertDialog
    aria-label={news.title()}
    class="light news"
    on.close={session.dismiss_news()}
  >
    <Icon name={if news.is_finale() { icons.trophy } else { icons.party_popper }}/>
    <h2 tabindex="-1" autofocus>{news.title()}</h2>
    for line in news.lines() {
      <p class="line">{line}</p>
    }
    <div class="row">
      <button on.click={session.dismiss_news()}>"Keep playing"</button>
      if news.opened() is some(next) {
        <button
          class="primary"
          on.click={
            session.choose(next)
            session.dismiss_news()
          }
        >
          "Play {next.title}"
        </button>
      }
    </div>
  </dialog.AlertDialog>
}
