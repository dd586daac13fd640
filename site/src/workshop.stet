// The monastery that's on show.
import ./day { Day }
import ./lessons { Lesson }

pub var mobile = Lesson.old_house.start()

pub live day = Day(@mobile)
