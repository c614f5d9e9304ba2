// How the hoop is being held.

pub var is_turned = false

// Against the light, the threads on the back show through to the front.
pub var is_lit = false

pub fn turn_over() { @is_turned = not @is_turned }

pub fn face_front() { @is_turned = false }

pub fn toggle_light() { @is_lit = not @is_lit }
