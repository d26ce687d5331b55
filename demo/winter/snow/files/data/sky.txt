a heavy grey sky
