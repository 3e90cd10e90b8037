// Whether the page is being printed, so that what's only for paper needn't be drawn until then.
import browser

// A browser that's printing says so, but one that only previews the styles for paper doesn't.
var has_begun = false
var has_paper_styles = false

pub live is_on = @has_begun or @has_paper_styles

task listen {
  window.on_beforeprint(_ => @has_begun = true)
  window.on_afterprint(_ => @has_begun = false)

  paper = window.match_media("print")
  loop {
    @has_paper_styles = paper.matches
    _ = await paper.next_change()
  }
}
