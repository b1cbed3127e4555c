// Where the player looks from, and the room in the window that the cavity is drawn in.
import browser
import ./picture/camera { Angle, Camera, Room, first_angle }
import ./play

pub var angle = first_angle(play.board.cavity)

task face_each_cleft {
  restart on play.cleft

  @angle = first_angle(play.board.cavity)
}

pub fn turn(yaw: F64, pitch: F64) {
  @angle = Angle { yaw: @angle.yaw + yaw, pitch: (@angle.pitch + pitch).clamp(0.25, 0.65) }
}

// style.css lays out an empty element where no panel is, and the cavity is drawn to fit that.
pub fn free_room() -> Room {
  room = document.element("div#room")
  Room {
    left: F64(room.offset_left),
    ground: F64(room.offset_top),
    width: F64(room.offset_width),
    depth: F64(room.offset_height),
  }
}

pub fn current_camera() -> Camera { Camera.fit(play.board.cavity, @angle, free_room()) }
