// The openings that slip is poured through. They add and remove no clay.
import ./geometry { Vec3 }

pub type Way = up | down

// A level circle that faces up or down. The report knows it by its line in the description.
pub data Pour { line_number: Int, way: Way, center: Vec3, radius: F64 }
