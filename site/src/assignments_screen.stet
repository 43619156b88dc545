// A class's first screen.
import ../../src/classes
import ./class_layout { ClassLayout }

view AssignmentsScreen(class_id: Text) at "/classes/{class_id}" in ClassLayout {
  live class = await Server.classes.one(class_id)

  <title>{@class.name}</title>
  <h1>{@class.name}</h1>
}
