{"index_ms": 50, "download_ms": 1500}
