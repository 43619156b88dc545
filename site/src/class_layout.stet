// Goes around each of a class's screens.
import icons
import router
import ../../src/account
import ../../src/classes
import ./layout { Frame, Layout, NavLink }

pub view ClassLayout(class_id: Text, children: view()) at "/classes/{class_id}" in Layout {
  live name = await Server.account.my_name()
  live class = await Server.classes.one(class_id)
  live section = Text(router.segments().get(2) else "assignments")

  <Frame user_name={@name}>
    view links() {
      <NavLink
        href="/classes/{class_id}"
        label="Assignments"
        icon={icons.notebook_pen}
        is_current={@section == "assignments"}
      />
      <NavLink
        href="/classes/{class_id}/judgment"
        label="Judgment"
        icon={icons.scale}
        is_current={@section == "judgment"}
      />
      <NavLink
        href="/classes/{class_id}/rubric"
        label="Rubric"
        icon={icons.list_checks}
        is_current={@section == "rubric"}
      />
      if @class.side is :teacher {
        <NavLink
          href="/classes/{class_id}/grades"
          label="Grades"
          icon={icons.graduation_cap}
          is_current={@section == "grades"}
        />
        <NavLink
          href="/classes/{class_id}/students"
          label="Students"
          icon={icons.users}
          is_current={@section == "students"}
        />
      }
    }
    <p class="crumbs">
      <a href="/">"Classes"</a>
      <span aria-hidden="true">"/"</span>
      <a href="/classes/{class_id}">{@class.name}</a>
    </p>
    children()
  </Frame>
}
