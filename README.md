# dots
Recovers open and closed curves from an unordered scatter of points.
