// The part of a canvas that a label or a sign takes up.
import ./vector { Point }

pub data Patch { middle: Point, size: Point }
