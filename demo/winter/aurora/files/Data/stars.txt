stars
