å©¶ˆoOºÝÍ°WSÃµýò‰ojf†êfn*.+fÇÏ