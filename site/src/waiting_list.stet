// A list of waiting commendations, on the first screen.
import locale
import extra/data_table/pagination { Pagination }
import ../../src/waiting { Page }
import ./person { label_of }
import ./words { japan_date }

pub view WaitingList(
  title: Str,
  hint: Str,
  page: Page,
  names_recipients: Bool = false,
  on.turn: Int,
) {
  if page.total == 0 { return }
  <section class="card stack waiting" aria-label={title}>
    <hgroup>
      <h2>{title} " " <span class="badge">{locale.number(page.total)}</span></h2>
      <p>{hint}</p>
    </hgroup>
    <ol class="list">
      for entry in page.entries {
        <li>
          <div>
            <a href="/commendations/{entry.id}">{entry.title}</a>
            " "
            <small>
              if names_recipients {
                <span class="recipient">{label_of(entry.recipient)}</span> " "
              }
              <span>{japan_date(entry.posted_at)}</span>
            </small>
          </div>
        </li>
      }
    </ol>
    if page.page_count > 1 {
      <Pagination
        page={page.number}
        page_count={page.page_count}
        label={title}
        on.change={on.turn(value)}
      />
    }
  </section>
}
