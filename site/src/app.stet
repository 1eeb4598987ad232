import widgets/toasts
import widgets/tooltips
import ./commands
import ./dialogs
import ./document
import ./painter
import ./rules/forecast { predict }
import ./views/brushes { Brushes }
import ./views/calendar_form { CalendarForm }
import ./views/carry_form { CarryForm }
import ./views/help { Help }
import ./views/inspector { Inspector }
import ./views/launches { Launches }
import ./views/ledger { Ledger }
import ./views/person_form { PersonForm }
import ./views/plan_file { OpenFile }
import ./views/project_form { ProjectForm }
import ./views/replacement { ReplaceQuestion }
import ./views/squad { Squad }
import ./views/today_marks { AgeNotice }
import ./views/top_bar { TopBar }

live prediction = predict(painter.preview)

view Page() {
  <main on.keydown={commands.press(event)}>
    <TopBar/>
    if document.is_unreadable {
      <p class="alert warning" role="alert">
        "The plan saved in this browser can’t be read, so this is the sample. Any change replaces it."
      </p>
    }
    <AgeNotice/>
    <div class="board">
      <Brushes/>
      <div class="scroller">
        <div class="lines" style.--halves={document.plan.halves()}>
          <Squad forecast={@prediction}/>
          <Launches outlooks={@prediction.outlooks}/>
        </div>
      </div>
    </div>
    <Ledger forecast={@prediction}/>
    <Inspector forecast={@prediction}/>
    <OpenDialog/>
    <toasts.ToastList/>
    <tooltips.Tooltips/>
  </main>
}

view OpenDialog() {
  dialog = dialogs.current else return

  match dialog {
    :person(person) => <PersonForm key={person?.id} person={person}/>
    :project(project) => <ProjectForm key={project?.id} project={project}/>
    :calendar => <CalendarForm/>
    :carry => <CarryForm/>
    :file => <OpenFile/>
    :replace(proposed) => <ReplaceQuestion replacement={proposed}/>
    :help => <Help/>
  }
}
