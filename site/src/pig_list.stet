// The dialog that shows the four pigs, and switches among them.
import icons { Icon }
import widgets/dialog
import ./money/breed { Breed }
import ./money/coins { Kind }
import ./progress { Progress, stars_on_a_shelf, stars_to_open }
import ./session

pub view PigList(progress: Progress, on.close) {
  action ask_to_start_over() {
    skip if running

    detail = "You’ll lose every pig’s toys and stars."
    if await dialog.confirm(
      "Start over?",
      detail: detail,
      accept: "Yes, start over",
      decline: "No",
      is_destructive: true,
    ) {
      session.start_over()
      await on.close()
    }
  }

  <dialog.Dialog aria-label="Your pigs" class="light pigs" on.close={on.close()}>
    <div class="row">
      <h2 tabindex="-1" autofocus>"Your pigs"</h2>
      <button on.click={ask_to_start_over()}>"Start over"</button>
      <button class="primary" on.click={on.close()}>"Play"</button>
    </div>
    <div class="tiles">
      for breed in Breed.all {
        <PigTile
          breed={breed}
          progress={progress}
          on.choose={
            session.choose(breed)
            on.close()
          }
        />
      }
    </div>
  </dialog.Dialog>
}

// A locked pig can still have the focus, so that a screen reader can say what opens it.
view PigTile(breed: Breed, progress: Progress, on.choose) {
  is_open = progress.is_open(breed)
  kinds = Kind.all.filter(kind => breed.savings.of(kind) > 0)

  <button
    class="plain pig-{breed.name}"
    aria-current={breed == progress.current}
    aria-disabled={not is_open}
    on.click={if is_open { on.choose() }}
  >
    <Icon name={if is_open { icons.piggy_bank } else { icons.lock }}/>
    <span class="name">
      <strong>{breed.title}</strong>
      <span class="count">"{progress.of(breed).star_count()} of {stars_on_a_shelf} stars"</span>
    </span>
    <small class="coins">
      {kinds.map(kind => "{breed.savings.of(kind)}×{kind.cents}¢").join(", ")}
    </small>
    <small class="state">
      if not is_open and breed.previous() is some(previous) {
        "Locked. It needs {previous.title}’s shelf full with {stars_to_open} stars."
      } else {
        if breed == progress.current { "Playing, " } else { "Open, " }
        if breed.has_hints { "with hints." } else { "without hints." }
      }
    </small>
  </button>
}
