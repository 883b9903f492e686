// The next issue's title and introduction.
import drafts
import editing { Draft }
import ../../src/drafting
import ../../src/manuscript { Heading }
import ./layout { Field, TextField }
import ./typing

pub view HeadingCard(number: Int, heading: Heading?) {
  var is_editing = false

  <section class="card stack">
    if heading is some(saved) and not @is_editing and not typing.is_in_heading(number) {
      <div class="row">
        <h2 class="headline">{saved.title}</h2>
        <button class="small end" on.click={@is_editing = true}>"Edit title"</button>
      </div>
      if not saved.introduction.is_blank() { <p class="story-line typed">{saved.introduction}</p> }
    } else {
      <HeadingForm number={number} heading={heading} is_open={edit @is_editing}/>
    }
  </section>
}

// Typing sets `is_open`, so that the form stays if another editor saves a title meanwhile.
view HeadingForm(number: Int, heading: Heading?, edit is_open: Bool) {
  var draft = Draft.of(heading)

  <form
    edits={edit @draft}
    key={number}
    on.input={@is_open = true}
    on.submit={
      await Server.drafting.set_heading(number, form)
      @is_open = false
    }
  >
    <Field label="Title of the issue" value={edit @draft.title} required autocomplete="off"/>
    <TextField label="Introduction (optional)" value={edit @draft.introduction}/>
    <drafts.Autosave name={typing.heading_name(number)}/>
    <footer>
      if heading is not none {
        <button
          type="button"
          on.click={
            form.reset()
            @is_open = false
          }
        >
          "Cancel"
        </button>
      }
      <button>"Save title"</button>
    </footer>
  </form>
}
