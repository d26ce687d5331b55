{"index_ms": 50, "download_ms": 900, "breaks_after_files": 1}
