green lights in the sky
