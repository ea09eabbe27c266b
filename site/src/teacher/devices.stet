// Carries the class between devices, by file.
import icons { Icon }
import json
import locale
import messages
import time
import uploads
import widgets/dialog
import ../rules/class_file { BadFile, ClassFile, begins_as_a_class, heading_size, read_file }
import ../rules/gathering { News }
import ../school

table Say                           | text: Literal? {
  how                               | `Save the class on one device, and bring that file in on another. Each child’s work adds up, and nothing counts twice. A file is also your backup.`
  limits                            | `Two children with one name become one. A child who was removed here joins again from a file that has her.`
  save                              | `Save to a file`
  bring_in                          | `Bring in a file`
  file_name(moment: Text)           | `class-{moment}.json`
  saved(name: Text)                 | `Saved as {name}.`
  no_room                           | `No file was saved, because this device can’t store the class just now. Free some space, and try again.`
  question                          | `Bring in this file?`
  joining(count: Int, names: Text)  | `{count, plural, one {{names} would join.} other {{names} would join.}}`
  changing(count: Int, names: Text) | `{count, plural, one {The record of {names}} other {The records of {names}}} would change.`
  layout                            | `The layout and the writing direction would be the file’s.`
  yes                               | `Yes, bring it in`
  no                                | `No`
  brought_in                        | `The file was brought in.`
  nothing_new                       | `Nothing new`
  unopened                          | `That file couldn’t be opened. Nothing was changed.`
  not_a_class                       | `That file isn’t a class that was saved from this page. Nothing was changed.`
  cut_short                         | `That file is cut short or damaged. Save it again on the other device. Nothing was changed.`
  breaks_a_rule                     | `That file holds work that breaks a rule, so it can’t be trusted. Nothing was changed.`
  sample_is_here                    | `Remove the sample class first, and then bring the file in.`
}

Say is translated

type Outcome = silent | done(Say) | refused(Say)

pub view Devices() {
  var chosen: File? = none
  var outcome = Outcome.silent

  // This isn't the button's handler, since the button replaces its field after each choice, and a
  // question that's asked from there would be taken for stale, and declined.
  task open_chosen {
    restart on @chosen

    file = @chosen else return
    @outcome = :silent
    @outcome = await bring_in(file)
    @chosen = none
  }

  <div class="devices stack">
    <p>{say(:how)}</p>
    <div class="row">
      <button on.click={@outcome = save()}><Icon name={icons.download}/>{say(:save)}</button>
      <uploads.FileButton multiple={false} on.files={@chosen = value.first()}>
        <Icon name={icons.upload}/>{say(:bring_in)}
      </uploads.FileButton>
    </div>
    <div>
      <div role="status">
        if @outcome is :done(words) { <p class="alert success">{say(words)}</p> }
      </div>
      if @outcome is :refused(reason) { <p class="alert warning" role="alert">{say(reason)}</p> }
    </div>
    <small class="muted">{say(:limits)}</small>
  </div>
}

fn save() -> Outcome {
  file = school.save_to_file() else return :refused(:no_room)
  name = say(:file_name(local_time()))
  Files.download(Files.from_bytes(name, "application/json", json.encode(file)))
  :done(:saved(name))
}

// As in 2027-03-01-09-05-30, which sorts by time, and suits any device as part of a name.
fn local_time() -> Text {
  now = Clock.now()
  local = now + (locale.utc_offset(now) else 0s)
  clock = time.time_of_day(local)
  parts: List<Int> = [clock.hour, clock.minute, clock.second]
  "{time.date(local)}-{parts.map(part => part.zero_pad(2)).join("-")}"
}

fn bring_in(chosen: File) -> Outcome {
  // A video that's picked by mistake isn't read to its end.
  heading =
    await Files.read_bytes(Files.slice(chosen, 0, heading_size)) else return :refused(:unopened)
  if not begins_as_a_class(heading) { return :refused(:not_a_class) }
  bytes = await Files.read_bytes(chosen) else return :refused(:unopened)
  file = read_file(bytes) catch reason { return :refused(refusal(reason)) }
  await offer(file) catch _ { :refused(:sample_is_here) }
}

fn offer(file: ClassFile) -> Outcome {
  news = school.news_in(file)
  if news == News {} { return :done(:nothing_new) }
  is_sure = await dialog.confirm(
    say(:question),
    detail: describe(news),
    accept: say(:yes),
    decline: say(:no),
  )
  if not is_sure { return :silent }
  school.bring_in(file)
  :done(:brought_in)
}

fn describe(news: News) -> Text {
  var sentences = List<Text>()
  if not news.joining.is_empty() {
    sentences.push(say(:joining(news.joining.size, listed(news.joining))))
  }

  if not news.changing.is_empty() {
    sentences.push(say(:changing(news.changing.size, listed(news.changing))))
  }

  if news.changes_layout { sentences.push(say(:layout)) }
  sentences.join(" ")
}

fn listed(take names: List<Text>) -> Text {
  locale.sort_by(edit names, name => name)
  locale.list(names)
}

table refusal(reason: BadFile) -> Say {
  :not_a_class   => :not_a_class
  :cut_short     => :cut_short
  :breaks_a_rule => :breaks_a_rule
}
