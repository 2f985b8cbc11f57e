// The plan, and then everything that no longer fits, starting with what the user can mend.
import ../../src/flags
import ../../src/plan
import ../../src/world
import ./flag_list { FlagList, Trouble }
import ./plan_card { PlanCard }
import ./shell { Shell }

view FlagsScreen() at "/flags" in Shell {
  live all = await Server.flags.all()
  live whole_plan = await Server.plan.whole()
  live setting = await Server.world.setting()
  live mine = @all.filter(flag => flag.is_mine)
  live others = @all.filter(flag => not flag.is_mine)

  <title>"Flags"</title>
  <hgroup>
    <h1>"Flags"</h1>
    <p>
      "When a session's dates change, someone may no longer fit. A flag goes once a game master moves a session, or the character leaves one or comes out of retirement."
    </p>
  </hgroup>
  <PlanCard whole={@whole_plan} calendar={@setting.world.calendar}/>
  if @all.is_empty() { <p class="empty">"Everyone fits on both calendars."</p> }
  if not @mine.is_empty() {
    <Trouble title="Yours to mend"><FlagList flags={@mine}/></Trouble>
  }
  if not @others.is_empty() {
    <div class="card stack">
      <h2>"Waiting on others"</h2>
      <FlagList flags={@others}/>
    </div>
  }
}
