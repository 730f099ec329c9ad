// A court clerk's tally of the hearing time that's promised, against the sitting time that's left.
import locale
import site
import widgets/dialog
import widgets/toasts
import ./desk
import ./save
import ./rules/notebook { Notebook }
import ./views/case_form { AddCasePanel, RenamePanel }
import ./views/case_list { CaseList }
import ./views/case_panel { CasePanel }
import ./views/dock { Dock }
import ./views/gauge { Gauge }
import ./views/hours_panel { HoursPanel }
import ./views/manual { Manual }
import ./views/order_panel { OrderPanel }
import ./views/out_of_date { OutOfDate }
import ./views/own_list_notice { OwnListNotice }
import ./views/panels { Panel }
import ./views/press_guard { PressGuard }
import ./views/record { Record }
import ./views/row_hold
import ./views/score { Score }

const config = site.Config { base: "./" }

// Undo can't bring a list back, so no control replaces one without asking.
claim before Notebook.clear_own_list { dialog.confirm returned true }
claim before Notebook.move_to_today { dialog.confirm returned true }
claim before Notebook.restart_practice { dialog.confirm returned true }

// No control or timer saves anything until it has reread what it would write over.
claim before Storage.set { save.reread returned :may_write }

view Page() {
  <div class="light spread" class.left-handed={desk.is_left_handed}>
    <main class="tally-sheet" style.min-height="max(100dvh, {row_hold.least_height}px)">
      <header class="masthead">
        <h1>"Courtroom Minutes Tally"</h1>
        <p>
          if desk.is_practicing { "Practice" } else { {locale.date(desk.own_date, :month_and_day)} }
        </p>
      </header>
      <div class="pinned" style.margin-bottom="{row_hold.room_above}px"><Score/><Gauge/></div>
      <OwnListNotice/>
      <CaseList/>
      <Dock/>
    </main>
    <aside class="facing-page before"><h2>"Instructions"</h2><div><Manual/></div></aside>
    <aside class="facing-page after"><h2>"Record of taps"</h2><div><Record/></div></aside>
    <PressGuard/>
    <OpenPanel/>
    <dialog.ConfirmDialog/>
    <OutOfDate/>
    <toasts.ToastList/>
  </div>
}

view OpenPanel() {
  which = panels.showing else return

  match which {
    :case(number) => <CasePanel number={number}/>
    :rename(number) => <RenamePanel number={number}/>
    :add_case => <AddCasePanel/>
    :order => <OrderPanel/>
    :hours => <HoursPanel/>
    :record => <Panel title="Record of taps"><Record/></Panel>
    :manual => <Panel title="Instructions"><Manual/></Panel>
  }
}
