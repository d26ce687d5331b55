a plain blue sky
