// The first screen: the processions that this person has a part in.
import icons { Icon }
import locale
import router
import ../../src/account
import ../../src/processions { Summary }
import ../../src/rehearsal
import ./form_views { Field }
import ./layout { HomeLayout }
import ./procession_views { PhaseBadge }
import ./questions { Question }

view HomeScreen() at "/" in HomeLayout {
  live summaries = await Server.processions.list()
  live is_coordinator = await Server.account.is_staff()
  var is_creating = false

  <header>
    <h1>"Processions"</h1>
    if @is_coordinator {
      <button
        on.click={
          id = await Server.rehearsal.create()
          router.push("/processions/{id}")
        }
      >
        "Try a rehearsal"
      </button>
      <button class="primary" on.click={@is_creating = true}>
        <Icon name={icons.plus}/>"New procession"
      </button>
    }
  </header>
  if @summaries.is_empty() {
    <p class="empty">
      if @is_coordinator {
        "There are no processions yet."
      } else {
        "You aren't in a procession yet. Ask the coordinator to make you a marshal or a host."
      }
    </p>
  }
  <div class="stack">
    for summary in @summaries { <ProcessionCard summary={summary}/> }
  </div>
  if @is_creating { <NewProcession on.close={@is_creating = false}/> }
}

view ProcessionCard(summary: Summary) {
  <a class="card procession" href="/processions/{summary.id}">
    <img src="/lantern.svg" alt=""/>
    <hgroup>
      <h2>{summary.settings.name}</h2>
      <p>{locale.date(summary.settings.day, :full)}</p>
    </hgroup>
    <PhaseBadge phase={summary.phase}/>
  </a>
}

// This has no decision id, so that trying again after a lost reply doesn't create a second one.
view NewProcession(on.close) {
  <Question
    title="Plan a procession"
    label="New procession"
    accept="Create"
    is_waiting={not Server.processions.create.pending.is_empty()}
    on.submit={
      id = await Server.processions.create(form)
      router.push("/processions/{id}/plan")
    }
    on.close={on.close()}
  >
    <Field label="Name" name="name" required autofocus autocomplete="off"/>
    <Field label="Date" name="day" type="date" required/>
    <Field label="Allowed gap, in stops" name="allowed_gap" type="number" value="1" required/>
  </Question>
}
