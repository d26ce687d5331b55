a glacier
