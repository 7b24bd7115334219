6Q#Oþ~¶÷b<€Rq	\ŸT;UÒ6IÁ9ŠA¹š