
3000688082 4881 12 2 2886
