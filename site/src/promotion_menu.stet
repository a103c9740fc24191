// Renaming a promotion, and deleting one that was recorded by mistake.
import calls
import editing { Draft }
import icons { Icon }
import notices { Notices }
import router
import widgets/dialog
import widgets/menus
import ../../src/promotions { Summary }
import ./layout { Field }
import ./typed { Typed }

pub view PromotionMenu(promotion: Summary) {
  var is_renaming = false
  live deciding = calls.deciding_on(promotion)

  action delete() {
    skip if running

    detail = "That's only possible while nobody has complained about it."
    if await dialog.confirm(
      "Delete {promotion.code}?",
      detail: detail,
      accept: "Yes, delete",
      is_destructive: true,
    ) {
      await Server.promotions.delete(@deciding.seen)
      router.replace("/promotions")
    }
  }

  <menus.Menu class="icon" aria-label="More">
    view label() { <Icon name={icons.ellipsis}/> }
    <menus.MenuItem on.click={@is_renaming = true}>"Rename"</menus.MenuItem>
    <menus.MenuItem on.click={delete()}>"Delete"</menus.MenuItem>
  </menus.Menu>
  if @is_renaming {
    <RenameDialog promotion={promotion} on.close={@is_renaming = false}/>
  }
}

view RenameDialog(promotion: Summary, on.close) {
  var draft = Draft.of(promotion.title)

  <dialog.Dialog aria-label="Rename" on.close={on.close()}>
    <form
      edits={edit @draft}
      key={promotion.code}
      on.submit={
        await Server.promotions.rename(promotion.code, form)
        await on.close()
      }
    >
      <h2>"Rename {promotion.code}"</h2>
      <Field label="Name that shoppers see" value={edit @draft} autofocus/>

      // Stet's own notice would put the other lead's name for it in the middle of a sentence.
      <Notices class="field-error">
        view show(notice) {
          if notice.choices.any(it => it.choice is :use_theirs) {
            "This changed to “"<Typed text={promotion.title}/>"” while you were editing. "
            <notices.Buttons notice={notice}/>
          }
        }
      </Notices>
      <footer>
        <button type="button" on.click={on.close()}>"Cancel"</button>
        <button class="primary">"Save name"</button>
      </footer>
    </form>
  </dialog.Dialog>
}
