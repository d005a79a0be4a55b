// Builds a binary search tree, and then drops a branch without freeing it.
#include <stdlib.h>

typedef struct Tree {
  int key;
  struct Tree *left, *right;
} Tree;

Tree *insert(Tree *tree, int key) {
  if (!tree) {
    tree = calloc(1, sizeof(Tree));
    tree->key = key;
  } else if (key < tree->key) {
    tree->left = insert(tree->left, key);
  } else {
    tree->right = insert(tree->right, key);
  }
  return tree;
}

Tree *root;

int main(void) {
  int keys[] = {4, 2, 6, 1, 3, 7};
  for (int i = 0; i < 6; i++)
    root = insert(root, keys[i]);
  root->left = NULL;
  return 0;
}
